# Reviews
The four bugs below have been fixed, and the owner has settled the questions. Review now warns of question 1's load, and the rest stay as they were. README.md lists the limits that can overstate the days.

## 8 January 2027, of 1470da6
Two bugs, both in the page's Accept all. No figure broke the rules, and no data was lost.

Each case starts from the valley in src/sample.tests, with its 19 days and the clock on 5 March. Those that ran on the built server had January's dates in place of March's.

### What I tried
- **The built server:** Accept all as a stranger and as a member, with a repeated key, and with empty, repeated and impossible numbers. Two Accept alls raced a withdrawal 40 times. I killed the server 16 times around an Accept all, and it kept all or none each time.
- **The page, in scenes and in Chromium:** lost and late requests, an outage, leaving the screen partway, double taps, and other people's changes before and during the question. Also reloads and Back in the load form, odd numbers and dates, corrections that change a load's kind, and invitations to addresses that are in use.
- **Size:** with 30 camps and 3,400 waiting, Review opened in about 6 s, and Accept all took about 3 s.
- **The gaps** that README.md and NOTES.md name. Those that could hurt are listed below.

### Bugs
**1. Accept all isn't always stopped after someone else changes the cards.**
- Input: Bo hands in two counts dated 4 March, Piedra with 66 meals and 1.5 L, and Toro with 28 meals and 1.25 L. Quim opens Review and reads both. Bo withdraws Toro's, and a few seconds later hands in Toro with 2,800 meals and 125 L. Quim presses Accept all, is asked "Accept 2 counts?", and says yes.
- Right answer: it's stopped once, and both still wait. NOTES.md says "If someone else adds a card or takes one away while the button is showing, the next Accept all is stopped once". With a third card waiting, the same steps are stopped.
- What it did: it accepted both at the first yes, and the days went from 19 to 184. The question had the new figures, but nothing said that a card had changed.
- The same happens in two other ways. Start with the three of the ticket's case 1 on Quim's screen, and have Bo correct Toro's count to 2,800 meals and 125 L:
  - Eleven minutes later, Quim accepts the load on its own, and then accepts all.
  - Bo's correction arrives while Quim's Accept of the load is on its way (`:late_request(2s)`). Quim then accepts all.

**2. On a phone, a long question opens at its end, with the heading and a shortfall out of sight.**
- Input: add six camps, named Laguna Torre, Poincenot, De Agostini, Paso Huemul, Lago Eléctrico and Bahía Túnel. Hand in 13 entries: three loads dated 2 March, each of 48 meals and 1 L from Icefield to Río Blanco, and ten counts dated 4 March. Those are two of Piedra, two of Toro, and one of each new camp with 120 meals and 10.25 L. Press Accept all on a touch screen of 375 × 667.
- Right answer: Quim sees "Accept 10 counts and 3 loads?", since the ticket says that it asks "under a heading that says how many". He then reads down to "It would be short by 36 meals", which no card tells him.
- What it did: the question opened scrolled 283 pixels down. It began at Laguna Torre, and ended with "Days left would stay at 19." and the buttons. The heading and Icefield's shortfall only show if he scrolls up. Without the new camps, the heading is still out of sight at 375 × 553, and at 844 × 390.

### For the owner to decide
These follow the rules as they're written, but could hurt. The first five promise days that the party doesn't have.

1. **Should Accept all warn of a load that another waiting count cancels at one end?** Bo counts Icefield on the morning of 2 March, with 108 meals and 7.75 L. That afternoon Ana carries 48 meals and 4.5 L to Río Blanco. With both waiting, neither card warns, and the load's says that Icefield would hold 60. The question has no warning either, though it says 108, and the days go from 19 to 25. Accepting the count first, on its own, does bring a warning to the load's card. Accepting the load first brings none to the count's.
2. **Should the question warn of a shortfall that a recount in the same batch clears?** Ana mistypes that load as 480 meals and 45 L, and counts Icefield on 3 March, with 60 meals and 3.25 L. The load's card warns, but the question and the outlook don't, and the days go from 19 to 57.
3. **Should a load that's handed in twice be pointed out?** Ana and Bo each hand in 48 meals and 3 L from Icefield to Río Blanco on 2 March, and Icefield is counted that evening with 60 meals and 4.75 L. Nothing warns, and there are 23 days. If instead both hand in all of Icefield's stock, it's shown as short, but packing it up then gives 29 days.
4. **Should counts have a time of day?** Each of these gave 19 days, where an empty Icefield leaves 9:
   - Its morning count of 108 meals and 7.75 L is handed in after its evening count of nothing.
   - The morning count came first, but its date is corrected and then corrected back.
   - It's counted, packed up and set up again on one day, and the count is handed in last.
5. **Should a camp that the first release packed up take old counts?** A count of 20 February, for a camp that was packed up on 1 March, adds 2 days. src/upgrade.tests expects that.
6. **Should the question's days be checked too?** If someone closes Paso Marconi while it's open, it still says "Days left would stay at 19.", the yes works, and there are 9.
7. **Should people be harder to impersonate, or to let back in?** Bo can take the name "аna", with a Cyrillic а, beside "ana". A quartermaster can enable a member whom a leader disabled.
8. **Should a carry have a day of arrival?** A load of 48 meals and 4.5 L leaves Icefield on 2 March, and Río Blanco is counted on the 3rd, before it arrives. It's then at neither camp, and there are 13 days.

## 8 January 2027, a second review, of c5a26e7
Two more bugs, both in the page. No figure broke the rules, and no data was lost. The code hasn't changed since the review above, so its two bugs and eight questions are still open, and the numbers here go on from those.

The cases start from the same valley, on 5 March. Those that ran on the built server had January's dates.

### What I tried
I left Accept all alone, and looked at the rest.
- **The page, in scenes and in Chromium:** Accept, Return, Pack up, Close, Remove and the edits of routes and needs, each after someone else's change. Close with a double click, and with lost, late and repeated requests. Correcting twice, and forms whose camp is packed up meanwhile. The log's sorting, search and Camp filter, trial cuts while routes close or go, and the map on a phone. Decimal commas in English, Spanish and German browsers were refused or read rightly.
- **Accounts:** two leaders demoting each other at once, 30 times, which always left one. Being disabled or demoted with a tab open, a second person at the same browser, Back after signing out, and a reset link for someone who has been disabled. An ADMIN_EMAIL that's already a member's, or is invited, gave nobody a role or a password.
- **Upgrades and storage:** I built 8b338b9 and 740dd0c, upgraded their data, and went back. Each refused to start once there was a load, as README.md says, and a tab from 740dd0c asked to be reloaded. A second server on the same folder was refused. With each data file cut in half or removed, the server either had every entry or refused to start.
- **Size:** with 60 camps, 121 routes and 10,000 accepted entries, the outlook, the log, Review and a camp's screen each opened in under a second.

### Bugs
**3. A card's own Accept isn't stopped by someone else's review, if the quartermaster first accepts another card.**
- Input: Ana hands in three entries. No. 5 is a count of Toro dated 4 March, with 28 meals and 1.25 L. No. 6 is a load dated 5 March, of 48 meals and 4.5 L from Icefield to Toro. No. 7 is a count of Icefield dated 5 March, with 108 meals and 7.75 L. Quim opens Review, and reads on no. 6 that Icefield would hold 60 meals, and that the days would stay at 19. The leader then accepts no. 7. Three seconds later Quim accepts no. 5, whose card hasn't changed, and then no. 6.
- Right answer: the Accept of no. 6 is stopped once, and there are still 19 days. NOTES.md says that an Accept does at each of its camps what the screen said, and "If someone else's review or a packing up has changed that, it's stopped". It is stopped if he presses no. 6 first.
- What it did: it accepted no. 6 at the first press. Icefield kept its 108 meals, the load was counted twice, and there were 25 days. The card had been redrawn with the new figures, but nothing stopped him. I saw this in a scene and on the built server.
- The same happens in two other ways:
  - There's no no. 7, and the leader removes Paso Marconi and packs up Icefield instead. The days go from 9 to 15.
  - No. 5 is a count of Piedra, which the load doesn't touch, and Quim accepts it eleven minutes after the leader's change. After three seconds, no. 6 is stopped as it should be.

**4. The log's search misses a load by where it went, or by what became of it.**
- Input: hand in and accept a load of 48 meals and 4.5 L from Icefield to Río Blanco. Its row under Counts reads "Icefield", "Carried to Río Blanco". Search for "Río Blanco", and then for "Carried".
- Right answer: both find that row, since it shows those words. Someone who is checking whether a carry to base has been handed in would search for just that.
- What it did: "Río Blanco" found only that camp's count, and "Carried" found nothing. "Icefield" does find it. The Camp filter also leaves out the loads that arrived at the chosen camp, though that camp's own screen lists them.

### For the owner to decide
These follow the rules as they're written, but could hurt. The first three can promise days that the party doesn't have.

9. **Should Pack up's question mention the camp's waiting loads?** Ana carries out all of Icefield's stock on 2 March, but types 1,080 meals and 77.5 L. The card warns that Icefield would be short by 972 meals. Quim removes Paso Marconi and packs Icefield up first, and that question says nothing of the load. The card's shortfall is then gone, and it says that the days would go from 9 to 102. If he returns it, Ana can't correct it, since Icefield can no longer be chosen.
10. **Should the outlook say how old its counts are?** Count every camp on 5 March, with the valley's amounts, and hand in nothing more. On the 12th it still says "19 full days left", with no date and no caution, though the party has eaten for seven of them. The caution only starts on the eighth day.
11. **Should Return show the days, or be undone?** Icefield is counted empty on 4 March, which leaves 9 days. Quim returns that count by mistake, and there are 19. The dialog gives Icefield's 108 meals, but not the days. He can't accept it again, so it takes Ana's correction or a new count.
12. **Should the map keep camps and routes apart?** The twelfth camp is offered base's own place, and hides it. With eight camps at their offered places, joined in the order that they were added, one route's button covers the middle of another's on a phone.
13. **Should names be plainer?** This adds to question 7. Beside "quim", Ana can take "quim" followed by a blank Braille cell (U+2800), or "miuq" after a right-to-left override (U+202E).
