# Reviews

## 8 January 2027, of 1470da6
Two bugs, both in the page's Accept all. No figure broke the rules, and no data was lost.

Each case starts from the valley in src/sample.tests, with its 19 days and the clock on 5 March. Those that ran on the built server had January's dates in place of March's.

### What I tried
- **The built server:** Accept all as a stranger and as a member, with a repeated key, and with empty, repeated and impossible numbers. Two Accept alls raced a withdrawal 40 times. I killed the server 16 times around an Accept all, and it kept all or none each time.
- **The page, in scenes and in Chromium:** lost and late requests, an outage, leaving the screen partway, double taps, and other people's changes before and during the question. Also reloads and Back in the load form, odd numbers and dates, corrections that change a load's kind, and invitations to addresses that are in use.
- **Size:** with 30 camps and 3,400 waiting, Review opened in about 6 s, and Accept all took about 3 s.
- **The gaps** that README.md and NOTES.md name. Those that could hurt are listed below.

### Bugs
**1. Accept all isn't always stopped after someone else changes the cards.**
- Input: Bo hands in two counts dated 4 March, Piedra with 66 meals and 1.5 L, and Toro with 28 meals and 1.25 L. Quim opens Review and reads both. Bo withdraws Toro's, and a few seconds later hands in Toro with 2,800 meals and 125 L. Quim presses Accept all, is asked "Accept 2 counts?", and says yes.
- Right answer: it's stopped once, and both still wait. NOTES.md says "If someone else adds a card or takes one away while the button is showing, the next Accept all is stopped once". With a third card waiting, the same steps are stopped.
- What it did: it accepted both at the first yes, and the days went from 19 to 184. The question had the new figures, but nothing said that a card had changed.
- The same happens in two other ways. Start with the three of the ticket's case 1 on Quim's screen, and have Bo correct Toro's count to 2,800 meals and 125 L:
  - Eleven minutes later, Quim accepts the load on its own, and then accepts all.
  - Bo's correction arrives while Quim's Accept of the load is on its way (`:late_request(2s)`). Quim then accepts all.

**2. On a phone, a long question opens at its end, with the heading and a shortfall out of sight.**
- Input: add six camps, named Laguna Torre, Poincenot, De Agostini, Paso Huemul, Lago Eléctrico and Bahía Túnel. Hand in 13 entries: three loads dated 2 March, each of 48 meals and 1 L from Icefield to Río Blanco, and ten counts dated 4 March. Those are two of Piedra, two of Toro, and one of each new camp with 120 meals and 10.25 L. Press Accept all on a touch screen of 375 × 667.
- Right answer: Quim sees "Accept 10 counts and 3 loads?", since the ticket says that it asks "under a heading that says how many". He then reads down to "It would be short by 36 meals", which no card tells him.
- What it did: the question opened scrolled 283 pixels down. It began at Laguna Torre, and ended with "Days left would stay at 19." and the buttons. The heading and Icefield's shortfall only show if he scrolls up. Without the new camps, the heading is still out of sight at 375 × 553, and at 844 × 390.

### For the owner to decide
These follow the rules as they're written, but could hurt. The first five promise days that the party doesn't have.

1. **Should Accept all warn of a load that another waiting count cancels at one end?** Bo counts Icefield on the morning of 2 March, with 108 meals and 7.75 L. That afternoon Ana carries 48 meals and 4.5 L to Río Blanco. With both waiting, neither card warns, and the load's says that Icefield would hold 60. The question has no warning either, though it says 108, and the days go from 19 to 25. Accepting the count first, on its own, does bring a warning to the load's card. Accepting the load first brings none to the count's.
2. **Should the question warn of a shortfall that a recount in the same batch clears?** Ana mistypes that load as 480 meals and 45 L, and counts Icefield on 3 March, with 60 meals and 3.25 L. The load's card warns, but the question and the outlook don't, and the days go from 19 to 57.
3. **Should a load that's handed in twice be pointed out?** Ana and Bo each hand in 48 meals and 3 L from Icefield to Río Blanco on 2 March, and Icefield is counted that evening with 60 meals and 4.75 L. Nothing warns, and there are 23 days. If instead both hand in all of Icefield's stock, it's shown as short, but packing it up then gives 29 days.
4. **Should counts have a time of day?** Each of these gave 19 days, where an empty Icefield leaves 9:
   - Its morning count of 108 meals and 7.75 L is handed in after its evening count of nothing.
   - The morning count came first, but its date is corrected and then corrected back.
   - It's counted, packed up and set up again on one day, and the count is handed in last.
5. **Should a camp that the first release packed up take old counts?** A count of 20 February, for a camp that was packed up on 1 March, adds 2 days. src/upgrade.tests expects that.
6. **Should the question's days be checked too?** If someone closes Paso Marconi while it's open, it still says "Days left would stay at 19.", the yes works, and there are 9.
7. **Should people be harder to impersonate, or to let back in?** Bo can take the name "аna", with a Cyrillic а, beside "ana". A quartermaster can enable a member whom a leader disabled.
8. **Should a carry have a day of arrival?** A load of 48 meals and 4.5 L leaves Icefield on 2 March, and Río Blanco is counted on the 3rd, before it arrives. It's then at neither camp, and there are 13 days.
