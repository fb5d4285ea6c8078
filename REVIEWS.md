# Reviews

## 2027-01-08, at cd3a2c2

I found no wrong cost, limit or verdict, and no lost answers. There's one small bug, in a notice.

### What I tried

All of it was on the released page, in Chromium.

- About 7,000 random steps over all four appliances, with two tabs, reloads, Undo, prices from $0 to
  the largest, and quotes at the limit and a cent above. After each step I compared the controls,
  odds, cards, limits, verdict, fault table, chart's legend and map's legend with a model of my own.
- On 150 sets of answers, both sides of each stated range of fees (140 ends), the endings on each
  card against its cost, and whether the advice after a failed part is the one that its card promised.
- Odd amounts, double clicks, several Undos at once, Back after another tab's change, and storage
  that's cut short, full or denied. Also sorting the table, clicking the map, and phones down to 320 pixels.

### Bugs

1. **After a second Undo, the notice says the opposite of what happened.** It's minor, as nothing is lost.
   - Input: on the fresh washer, set the age to 3, press "Start over", and set the age to 12. Press
     Undo, and the age is 3. Press the new Undo, and the age is 12.
   - Right answer: a notice that the newer answers are back, or none. That's what the page now holds.
   - What it did: it said again, "The washing machine's earlier answers replaced the newer ones."
     Someone who believes that presses Undo once more, and puts away the answers that she wanted.

### For the owner to decide

These follow README.md or a ticket, so they aren't bugs, but each could cost a user money. Each starts
from the fresh washer after the visit, with a quote of $480.

1. **Naming the fault empties the other repairer's price, with no notice or Undo.** Type $350 under
   "Not sure, or something else", and then choose the motor. The advice goes from "Use the other
   repairer" ($630.53) to "Accept the quote" ($671.53). Pressing Down and then Up in the list does
   the same, though the finding ends as it was. Should the page say so, or offer an Undo?
2. **A failed fitting is costed at the table's bill, whatever real prices she has typed.**
   - With the drain pump found and its part at $300, fitting wins at $636.03, since a failure is to
     cost "the usual $185 bill". That's less than the part alone. If a failure meant replacing, fitting
     would cost $704.52, and the quote would win at $671.53.
   - With the belt found and another price of $60, the other repairer wins at $340.53. Fitting first,
     and going there only if that fails, would cost $323.53. The page shows fitting at $350.53.
3. **After the visit, nothing warns of lower limits.** With no fault named, $480 is accepted against a
   limit of $502.30, though the belt's is $159.00. The table shows that, but the warning beside the big
   limit appears only before the visit.

I also tried README.md's open question. The page does as it says, and I'd keep it, since the second
firm never had the fee.

## 2027-01-08, at 30b0333

I looked where the review above didn't, and found one new bug, on phones. No cost or limit broke
README.md's rules. The wrong notice after a second Undo is still there.

### What I tried

All of it was on the released page, in Chromium.

- On 900 sets of answers, every year of the chart (12,683 points, drawn and in the legend) and the table
  under "Where the limit comes from", against a model of my own. Also the sums in that section's
  sentences, the margin, and the quote's distance from the limit and from the usual bill.
- Changing just the age or the earlier repairs, at every age and stay, to see which way the limit goes.
  I searched with my model, and confirmed the cases below on the page.
- Typing key by key, editing the middle of an amount, Ctrl+Z, pasted and full-width text, and the
  keyboard alone. Also Undo from another appliance, and its ten seconds.
- A tab of the previous version left open beside this one, a restart of the browser, and Back with no
  cached page. Nothing saved was lost, and the old tab said that it couldn't save.
- Scrolling by touch, dark mode, forced colors, very short windows, and the assumptions on a phone.
  With the processor slowed six times, a slider's step took under 0.2 seconds.

### Bugs

1. **On a phone, scrolling from a slider changes that answer, and saves it.**
   - Input: open the fresh washer on a touch screen 390 pixels wide. Put a finger on the track of
     "Age", about 70% of the way along and well away from its knob, and swipe straight up.
   - Right answer: the page scrolls and the age stays 6, since she only meant to reach the next question.
   - What it did: the page scrolled, and the age became 22. The advice went from "Pay for a diagnosis"
     to "Replace it now", and the limit from $502.30 to "None", with no notice or Undo. The same swipe
     took the stay from 5 years to 15, and electricity from 18¢ to 58¢. All three sliders span the
     screen, and lie on the way down to the verdict.
   - I saw this with Chromium's emulated touch, and had no real phone. A bare slider does the same there.

### For the owner to decide

These follow README.md or the page's assumptions, so they aren't bugs, but each could cost a user money.

1. **With "Leave it", a machine in worse shape can be worth a dearer repair.** Take the fridge at age 9,
   with a stay of 11 years, "Leave it" and a quote of $260. The advice is "Replace it now", and the limit
   is $245.53. Tick the compressor under "Repaired before". The life left falls from 6.5 years to 5.8,
   yet the advice is "Accept the quote", with a limit of $266.26. Age does it too: with that tick and a
   stay of 8, the limit is "None" at age 13 and $114.38 at 14. A mended machine is always run until it
   dies, so dying sooner can count in its favor. Should a shorter life ever raise the limit?
2. **The two ways to say that a part didn't help give opposite advice.** Take the fresh washer after
   the visit, with the belt found and a quote of $480.
   - Press "I fitted it, and it didn't help", and type $480 again. The advice is "Replace it now", with
     a limit of $413.30.
   - Or choose the belt under "A part you've tried in vain". The credit stays, so the advice is "Accept
     the quote", with a limit of $502.30. Any other repairer's price stays too, and so does a $0 quote
     under a full warranty, with no word on that tab that the warranty is now void.
   - Until a quote is typed there's no button, so the list is the only way. Should it do the same when
     it names the part that was found?
3. **"Take it along" stops counting electricity at the move, though she keeps the machine.** Take the
   dryer at age 10, with "Take it along" and a quote of $250. With a stay of 1 year it's accepted, against
   a limit of $311.43. With a stay of 5 it's refused, against $162.52. She runs the same dryer for the
   same years either way. SPEC.md counts only the stay, but should the page warn of this?
