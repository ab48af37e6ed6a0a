# Notes

## Open questions
The brief leaves these open. Each says what the app does until the owner decides.

- **Should supplies that are moved between camps be recorded?** They aren't. Until both camps have a new count, they're counted twice or not at all.
- **Should what has been eaten since a count be taken off?** It isn't. A count stands as it was made, and is marked as old after a week.

## Rules that always hold
Who may see and do what:
- Only people who were invited can sign in, and nobody else sees anything.
- Every member sees the outlook, the camps, the routes and all the counts, and hands in counts.
- Only a quartermaster accepts or returns a count, records the camps, the routes and the daily needs, invites members and sees email addresses.
- Nobody takes a name that someone else has, even someone who is only invited or has left. Names are compared as camps' are.
- A leader may do all that a quartermaster may, and only a leader gives out roles.

Counts:
- Nobody hands in a count in someone else's name, or corrects or withdraws someone else's.
- A count changes no figure until a quartermaster accepts it.
- What a count says is never changed or deleted, so the quartermaster accepts just what they read. A correction is a new count.
- A correction names the count that it corrects, and each corrected count has just one.
- A correction that keeps the camp and the counting date is treated as handed in when the count that it corrects was, through any number of such corrections. That goes for ties and for packing up. One that changes the camp or the date is treated as handed in anew.
- Correcting only a count's amounts or note never changes which other counts it outranks.
- No count is dated after the day on which it's handed in.
- An Accept or a Return does at that camp what the quartermaster's screen said. If someone else's review or a packing up has changed that, it's stopped, and they can press again.
- A count that's returned says why, and who returned it.
- Packing up means that everything has left the camp. From then on, a count of it qualifies only if it was handed in after its latest packing up, and is dated that day or later.
- A count that was handed in before a camp was packed up never again adds to any figure for that camp, and is never shown as in use.
- Of its counts that qualify, each camp uses the accepted one with the latest counting date. An older count that's handed in late never replaces a newer one.

Days left:
- Days left is the smaller of the whole days of food and the whole days of fuel.
- Only camps that can be reached from base over open routes are counted, and each only once.
- For each route, the outlook shows the days left without it.
- Going by the counts in use, the party is never promised a day that it lacks the meals or the fuel for.
- Losing a route never shows more days.
- The days that are forecast for accepting a count, or reopening a route, are the days shown once that's done, if nothing else has changed.

The map:
- A route joins two different camps, both of which are standing.
- Once there's a camp there's a base, and base is standing.

## Other rules
- "Today" is the date in southern Patagonia, which is UTC−3 all year.
- Meals are whole, and fuel is in liters, to two decimal places. A count or a day's needs has at most 100,000 of each. The daily needs are the whole party's, and neither may be zero.
- The first camp becomes base, and a quartermaster can move base to another.
- A route that's marked closed is left out of every figure, so each other route's figure is for losing it as well.
- A camp is packed up, and never deleted. That takes it off the map and keeps its counts, and no more can be handed in until it's set up again. Its routes have to be removed first. Pack up asks first, and says what the camp holds and that it would start empty.
- A count that doesn't qualify stays in the log, and can still be handed in, accepted or returned. Its review card says that the camp was packed up, and once it's accepted it's marked "Before packing up".
- A camp that the first release packed up has no known day, so any count that's handed in once it's set up again qualifies, whatever its date. A camp that was standing at the upgrade keeps its count.
- No two camps share a name, and no two routes do, whatever their capitals, spacing or invisible characters. Two routes may join the same camps.
- Its author can correct or withdraw a count that's waiting or was returned.
- A correction has its own number and time in the log, and goes to the end of the review queue.
- A count's date starts blank in the form, so that nobody dates an old count today by an oversight.
- A camp's place on the sketch map changes no figure, and trying a cut there saves nothing.
- People change their own names, to any that's free, and their earlier counts then show the new one. Look-alike letters aren't caught, and a name that its owner has given up is free. A leader who is added by ADMIN_EMAIL starts as Admin, or as Admin 2 and so on if that's taken.
- A quartermaster can return a count that was accepted by mistake. Its camp then goes back to the latest of its other accepted counts that qualify.
- Of two accepted counts with the same counting date, a camp uses the one that was handed in later, whichever was accepted first. The quartermaster is told of the tie before accepting.
- A camp with no count in use is empty, and the outlook names each such camp.
- A quartermaster may accept their own count, which then shows who accepted it. They may also let a disabled member back in, even one whom a leader disabled.
- The Routes screen has a Conditions column only while some route has a note.
- A route works in both directions, and takes no time.
- There's no limit on how many counts may be waiting.
