# Notes

## Open questions
There are none.

## Rules that always hold
Who may see and do what:
- Only people who were invited can sign in, and nobody else sees anything.
- Every member sees the outlook, the camps, the routes and all the counts and loads, and hands in both.
- Only a quartermaster accepts or returns a count or a load, records the camps, the routes and the daily needs, invites members and sees email addresses.
- Nobody takes a name that someone else has, even someone who is only invited or has left. Names are compared as camps' are.
- A leader may do all that a quartermaster may, and only a leader gives out roles.

Counts:
- Nobody hands in a count in someone else's name, or corrects or withdraws someone else's.
- A count changes no figure until a quartermaster accepts it.
- What a count says is never changed or deleted, so the quartermaster accepts just what they read. A correction is a new count.
- A correction names the count that it corrects, and each corrected count has just one.
- A correction that keeps the camp and the counting date is treated as handed in when the count that it corrects was, through any number of such corrections. That goes for ties and for packing up. One that changes the camp or the date is treated as handed in anew.
- Correcting only a count's amounts or note never changes which other counts it outranks.
- No count is dated after the day on which it's handed in.
- An Accept or a Return does at each of its camps what the quartermaster's screen said. If someone else's review or a packing up has changed that, it's stopped, and they can press again.
- A stop that's due to someone else's change isn't lost, whatever else the quartermaster accepts or returns, and however long they wait. Their own Accepts and Returns on that screen stop nothing by themselves, once the screen shows what those did.
- A count that's returned says why, and who returned it.
- Packing up means that everything has left the camp. From then on, a count of it qualifies only if it was handed in after its latest packing up, and is dated that day or later.
- A count that was handed in before a camp was packed up never again adds to any figure for that camp, and is never shown as in use.
- Of its counts that qualify, each camp uses the accepted one with the latest counting date. An older count that's handed in late never replaces a newer one.

Loads:
- A load has a date and the camp that it left, and was either carried to another camp or used up. When it's handed in, its camps are standing and different, and its meals and fuel aren't both zero. It needs no route.
- Loads share the log, its numbers and the review queue with counts. They follow the counts' rules for who may see and do what, dates, amounts, accepting, returning, correcting and withdrawing.
- A correction keeps its load's place if it keeps the date and both ends.
- A load changes no figure until it's accepted, and never changes a camp whose count in use is dated that day or later. Returning an accepted load undoes it.
- A carry never makes or loses supplies. If it applies at both ends, accepting it leaves the sum over all camps, less the shortfalls, as it was.
- A load doesn't change which count is in use, or make an old count fresh.
- No Accept or Accept all leaves a count in use newly including a load of its own day, unless the screen warned of it. If someone else's review has added such a warning to the card, or to a question that's open, the press is stopped once.

Accept all:
- It accepts all of its counts and loads or none, even if the server stops partway. Each shows who accepted it and when, and can be returned on its own.
- It leaves the same figures as accepting the same counts and loads one at a time would, in any order.
- It accepts only those that were on the quartermaster's screen. If one of them is no longer waiting, it accepts none.
- It does at each of their camps what its question said. If someone else's review or a packing up has changed that, it's stopped, and they can press again.

What a camp holds:
- A camp holds its count in use, plus the accepted loads that arrived on a later date, less those that left on a later date. Each end of a load is judged separately.
- A camp with no count in use starts from nothing, and takes loads of any date.
- At a camp that has been packed up, a load applies only if a count would qualify in its place. Packing up never undoes a load at its other end.
- If the sum is below zero, for meals or for fuel, the camp holds none of that, and is short by the difference.
- Nothing is taken off just because days pass.

Days left:
- Every figure, the map and Pack up's question go by what the camps hold.
- Days left is the smaller of the whole days of food and the whole days of fuel.
- Only camps that can be reached from base over open routes add to a total, and each only once.
- Every shortfall is taken off every total, down to zero, even if its camp is cut off.
- For each route, the outlook shows the days left without it.
- Going by what the camps hold, less the shortfalls, the party is never promised a day that it lacks the meals or the fuel for.
- Losing a route never shows more days.
- The days that are forecast for accepting a count or a load, or reopening a route, are the days shown once that's done, if nothing else has changed.

The map:
- A route joins two different camps, both of which are standing.
- Once there's a camp there's a base, and base is standing.

## Other rules
- "Today" is the date in southern Patagonia, which is UTC−3 all year.
- Meals are whole, and fuel is in liters, to two decimal places. A count, a load or a day's needs has at most 100,000 of each, though loads can bring a camp more. The daily needs are the whole party's, and neither may be zero.
- The first camp becomes base, and a quartermaster can move base to another.
- A route that's marked closed is left out of every figure, so each other route's figure is for losing it as well.
- A camp is packed up, and never deleted. That takes it off the map and keeps its counts and loads, and no more can be handed in until it's set up again. Its routes have to be removed first. Pack up asks first, and says what the camp holds and that it would start empty.
- A count that doesn't qualify stays in the log, and can still be handed in, accepted or returned. Its review card says that the camp was packed up, and once it's accepted it's marked "Before packing up".
- A camp that the first release packed up has no known day, so any count or load that's handed in once it's set up again qualifies, whatever its date. A camp that was standing at the upgrade keeps its count.
- No two camps share a name, and no two routes do, whatever their capitals, spacing or invisible characters. Two routes may join the same camps.
- Its author can correct or withdraw a count or a load that's waiting or was returned.
- A correction has its own number and time in the log, and goes to the end of the review queue. A count is corrected by a count, and a load by a load.
- The date starts blank in both forms, so that nobody dates an old count or load today by an oversight. The count's form says that a count includes every load of its own day.
- A camp's place on the sketch map changes no figure, and trying a cut there saves nothing.
- People change their own names, to any that's free, and their earlier counts then show the new one. Look-alike letters aren't caught, and a name that its owner has given up is free. A leader who is added by ADMIN_EMAIL starts as Admin, or as Admin 2 and so on if that's taken.
- A quartermaster can return a count that was accepted by mistake. Its camp then goes back to the latest of its other accepted counts that qualify.
- Of two accepted counts with the same counting date, a camp uses the one that was handed in later, whichever was accepted first. The quartermaster is told of the tie before accepting.
- The outlook names each camp with no count in use as uncounted, and calls it empty only if it is.
- The outlook and Pack up's question give each short camp and the amount, and say to check its loads before a recount or packing up clears that.
- A camp's screen shows its count in use, each load that applies, and the result. Its log has the loads that left it and those that arrived.
- The log's search finds a load by either camp, and by "Carried" or "Used up". Its Camp filter lists the loads that arrived at a chosen camp too, each row once. A load sorts by the camp that it left.
- Every review card shows what each of its camps would hold, the days left before and after, and each route whose days without it would change, even a closed one. It warns if one of its camps would be short, and says why a load wouldn't apply at an end.
- A count that would be in use is taken to include each load of its own day that left or reached its camp, apart from those from before packing up. Its card warns of each that's accepted. Accept all's question warns of each such pair that would then stand accepted, if either is among its cards. A load's card just says that the count already includes it.
- Routes share a line of a card if they have the same days before, and the same days after. They stay in the routes' order, with each line where its first route would be.
- Accept all is shown while two or more counts or loads are waiting, and takes even those whose cards have a warning. It asks first, under a heading that says how many, and afterward says how many were accepted. The question opens at that heading on a screen of any size, and scrolls down to its buttons. There's no Return all.
- A card only says what its own count or load would do. So Accept all's question says what they'd do together: what each of their camps would hold or be short of, any tie between the counts, any load from the same day as a count, and the days left before and after.
- If someone else adds a card or takes one away, the next Accept all is stopped once, so that the quartermaster can read down again. That covers changes from when the button first shows until they leave Review or an Accept all goes through, even while the button is hidden. One that's handed in too late to reach the screen stays waiting.
- If an Accept is pressed while the quartermaster's last one is still on its way, and that one changes its card, it's stopped. Otherwise it would do something that the screen never said. What they do in another tab counts as someone else's change.
- A load that would apply at neither end, or leave a camp short, can still be accepted. The log marks a load "Accepted" whether or not it applies.
- The Return dialog says what each of the camps would then hold, even for a count or a load that's only waiting.
- A quartermaster may accept their own count or load, which then shows who accepted it. They may also let a disabled member back in, even one whom a leader disabled.
- The Routes screen has a Conditions column only while some route has a note.
- A route works in both directions, and takes no time.
- There's no limit on how many counts and loads may be waiting.
