# Notes

## Open questions
There are none.

## Rules that always hold
An *entry* is a count or a load.

People:
- Only people who were invited can sign in, and nobody else sees anything. Every member sees the outlook, the camps, the routes and the whole log, and hands in entries.
- Only a quartermaster accepts or returns an entry, records the camps, the routes and the daily needs, invites members and sees email addresses. A leader may do all of that, and only a leader gives out roles.
- No two people share a name, even if one is only invited or has left. Nor do two camps, or two routes. Capitals, spacing and invisible characters don't make a name different.

The log:
- Counts and loads share one log, its numbers and the review queue. An entry is in its author's name, is of standing camps, and isn't dated after the day on which it's handed in.
- A load left one camp, and was either carried to another or used up. It has some meals or some fuel, and needs no route.
- What an entry says is never changed or deleted. Only its author can correct or withdraw it, and only while it's waiting or returned.
- A correction is a new entry that names the one that it corrects, which gets no second correction. A count is corrected by a count, and a load by a load. If it keeps the date and the camps, it's treated as handed in when the original was, through any number of corrections, both for ties and for packing up. Otherwise it's handed in anew.

What a camp holds:
- An entry changes no figure until it's accepted, and returning it undoes that.
- Packing up means that everything has left the camp. From then on, an entry *qualifies* there only if it was handed in after the latest packing up, and is dated that day or later. Packing up never undoes a load at its other end.
- Of its accepted counts that qualify, a camp uses the one with the latest counting date. A tie goes to the one that was handed in later, whichever was accepted first. A load never changes which count is in use, or makes it fresh.
- A camp holds its count in use, plus the qualifying loads that arrived on a later date, less those that left on a later date. With no count in use, it starts from nothing, and takes loads of any date. Each end of a load is judged separately, and a carry that applies at both makes and loses nothing.
- If that sum is below zero, for meals or for fuel, the camp holds none of that, and is *short* by the difference.

Days left:
- Days left is the smaller of the whole days of food and of fuel, so the party is never promised a day that the log lacks the supplies for. The totals add up what's held at each camp that can be reached from base over open routes, once each. Every shortfall is taken off them, down to zero, even if its camp is cut off.
- The outlook shows the days left without each route, and losing a route never shows more days.
- The days that are forecast for accepting entries or reopening a route are the days shown once that's done, if nothing else has changed.
- Once there's a camp, there's a standing base. A route joins two different standing camps.

Review:
- A reviewed entry shows who reviewed it, and a returned one says why.
- Accept all takes just the entries that were on the screen, and leaves the same figures as accepting them one at a time in any order. It accepts all or none, even if the server stops partway, and none if one is no longer waiting. Each can then be returned on its own.
- An Accept, an Accept all or a Return does at each of its camps what the screen said. If someone else's review or a packing up has changed that, the press is *stopped* once, and can be made again. The stop isn't lost, however long the quartermaster waits and whatever else they review. Their own reviews on that screen stop nothing once it shows what those did, but those from another tab count as someone else's.
- A count is taken to include every load of its own day, and no Accept or Accept all brings that about unless the screen warned of it. The count's card names each such accepted load that qualifies, and a load's card says that the count already includes it. Accept all's question names each such pair that has one of its cards in it. A new warning stops a press as any other change does.

## Other rules
- "Today" is the date in southern Patagonia, which is UTC−3 all year. An entry's date starts blank in its form, so that nobody dates an old one today by an oversight. The count's form says that a count includes its own day's loads.
- Meals are whole, and fuel is in liters, to two decimal places. An entry or a day's needs has at most 100,000 of each, though loads can bring a camp more. Neither daily need may be zero.
- People change their own names, and their earlier entries then show the new one. A name that's given up is free, and look-alike letters count as different. A leader who is added by ADMIN_EMAIL starts as Admin, or as Admin 2 and so on if that's taken.
- A quartermaster may accept their own entry, and may let back in any member who was disabled, even by a leader.
- A quartermaster can move base to another camp. A camp's place on the sketch map changes no figure, and trying a cut there saves nothing.
- A route works in both directions and takes no time, and two may join the same camps. One that's marked closed is left out of every figure, so each other route's figure is for losing it as well. The Routes screen has a Conditions column only while some route has a note.
- A camp is packed up, and never deleted, once its routes are removed. Pack up asks first, and says what the camp holds and that it would start empty. The camp then leaves the map, keeps its log, and takes no entries until it's set up again. If the first release packed it up, the day isn't known, so an entry of any date qualifies if it's handed in after that.
- An entry can be accepted even if it wouldn't be used, or would leave a camp short. The log marks an accepted count that doesn't qualify "Before packing up", and marks a load "Accepted" whether or not it applies.
- A correction has its own number and time, and goes to the end of the review queue.
- The outlook names each camp with no count in use as uncounted, and calls it empty only if it is. The outlook and Pack up's question give each shortfall, and say to check that camp's loads first.
- A camp's screen shows its count in use, each load that applies, and the result. Its log and the main log's Camp filter have the loads that left it and those that arrived. The search finds a load by either camp, or by "Carried" or "Used up", and a load sorts by the camp that it left.
- A review card says what each of its camps would hold or be short of, why the entry wouldn't be used there, any tie with the count in use, and the days left before and after. It also gives each route whose days without it would change, even a closed one. Routes with the same two figures share a line, which stands where the first of them would.
- Accept all is shown while two or more entries are waiting, and takes even those whose cards have a warning. It asks first, and afterward says how many were accepted. Its question opens at a heading that says how many, on a screen of any size. It says what they'd do together: what each of their camps would hold or be short of, any tie between the counts, and the days left before and after.
- Two more things stop a press once. Accept all is stopped if someone else has added or removed a card, from when the button first shows until the quartermaster leaves Review or an Accept all goes through, even while the button is hidden. An Accept is stopped if their own last one was still on its way, and changes its card.
- The Return dialog says what each of the entry's camps would then hold, even if it's only waiting.
