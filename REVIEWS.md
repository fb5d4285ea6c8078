# Reviews

## 2027-01-08, at cd3a2c2

I found no wrong cost, limit or verdict, and no lost answers. There's one small bug, in a notice.

### What I tried

All of it was on the released page, in Chromium.

- About 7,000 random steps over all four appliances, with two tabs, reloads, Undo, prices from $0 to
  the largest, and quotes at the limit and a cent above. After each step I compared the controls,
  odds, cards, limits, verdict, fault table, chart's legend and map's legend with a model of my own.
- On 150 sets of answers, both sides of each stated range of fees (140 ends), the endings on each
  card against its cost, and whether the advice after a failed part is the one that its card promised.
- Odd amounts, double clicks, several Undos at once, Back after another tab's change, and storage
  that's cut short, full or denied. Also sorting the table, clicking the map, and phones down to 320 pixels.

### Bugs

1. **After a second Undo, the notice says the opposite of what happened.** It's minor, as nothing is lost.
   - Input: on the fresh washer, set the age to 3, press "Start over", and set the age to 12. Press
     Undo, and the age is 3. Press the new Undo, and the age is 12.
   - Right answer: a notice that the newer answers are back, or none. That's what the page now holds.
   - What it did: it said again, "The washing machine's earlier answers replaced the newer ones."
     Someone who believes that presses Undo once more, and puts away the answers that she wanted.

### For the owner to decide

These follow README.md or a ticket, so they aren't bugs, but each could cost a user money. Each starts
from the fresh washer after the visit, with a quote of $480.

1. **Naming the fault empties the other repairer's price, with no notice or Undo.** Type $350 under
   "Not sure, or something else", and then choose the motor. The advice goes from "Use the other
   repairer" ($630.53) to "Accept the quote" ($671.53). Pressing Down and then Up in the list does
   the same, though the finding ends as it was. Should the page say so, or offer an Undo?
2. **A failed fitting is costed at the table's bill, whatever real prices she has typed.**
   - With the drain pump found and its part at $300, fitting wins at $636.03, since a failure is to
     cost "the usual $185 bill". That's less than the part alone. If a failure meant replacing, fitting
     would cost $704.52, and the quote would win at $671.53.
   - With the belt found and another price of $60, the other repairer wins at $340.53. Fitting first,
     and going there only if that fails, would cost $323.53. The page shows fitting at $350.53.
3. **After the visit, nothing warns of lower limits.** With no fault named, $480 is accepted against a
   limit of $502.30, though the belt's is $159.00. The table shows that, but the warning beside the big
   limit appears only before the visit.

I also tried README.md's open question. The page does as it says, and I'd keep it, since the second
firm never had the fee.
