# Repair It or Replace It

Your washer, dryer, dishwasher or fridge has stopped, and a technician charges just to look. This
page compares replacing it now, trying a cheap part and paying for a diagnosis, over the years that
you expect to stay. It shows the best bet, the fees that a diagnosis is worth, and the highest repair
quote to accept. **Its faults, odds and prices are made up.**

Answer what you can, and watch the odds move on the blueprint. If you try the part in vain, say so.
Once the technician has been, choose "I've paid for a diagnosis", say what was found and type the quote.
If the part is an easy one, the page also weighs fitting it yourself, and if another repairer has given
you a price, it weighs that too. The link at the bottom shows the fault table and the assumptions.
There's no server, and answers stay in your browser.

It's written in Stet, whose pages are experimental. You need Node 22.15 or later, and Chromium for a
few of the tests.

    stet run --watch    # serves the page
    stet test
    stet prove
    stet release        # writes the site to site/dist

## The rules that must always hold

These are proved for all the answers that the page allows. Every proof, here and in the next section,
has the same two gaps:

- It takes each fault's odds, and the costs of keeping and replacing the machine, as given. That
  those are the right figures is only tested.
- It covers what the page works out, such as the verdict, the limit and each card's cost. Taking your
  answers from the controls, saving them and drawing the results are only tested.

The rules:

- **The advised path has the lowest expected cost among those shown,** both exactly and when rounded
  to the cent. Whenever there are cards, just one has the "Best bet" ribbon. It's the one that the
  verdict names, and no card costs less. A part or a diagnosis is advised only if it beats replacing.
  Once there's a quote, the advice is the cheapest of accepting it, replacing, any fitting that's on
  offer and any other repairer (advice.stet, quote.stet, report.stet).
- **A fee already paid never counts in favor of repairing, unless it's credited.** The fee doesn't
  change the odds, the bills, or the costs of keeping and replacing. If it isn't credited, the verdict,
  the limit and the cards after the visit are those of a free visit. If it is, it counts as that much
  off the quote and no more. If a machine costs more to keep than to replace, no credit, cheap part or
  cheap repairer saves it (advice.stet, quote.stet, report.stet).
- **A quote one cent above the limit changes the advice.** Every quote up to the limit is accepted,
  and every one above it is refused, with any finding and any other repairer's price. If the limit is
  "None", all are refused. The limit reads back as the same amount if you copy it, with or without its
  dollar sign and commas (quote.stet, money.stet).
- **The limits that you see before the visit still hold after it,** unless you've typed another
  repairer's price or your own price for the part. If no fault is named, the big limit holds. If one
  is, that fault's limit in the table does (report.stet).
- **A diagnosis costs what the page will later advise.** To the nearest cent, its card shows the fee
  plus the cost of the best bet after the visit, averaged over the faults by their odds. That supposes
  that you're quoted the fault's usual bill, that its part costs what the table says, and that you ask
  no other repairer (report.stet).
- **Another repairer's price counts only once it's typed, and only after the visit.** With the field
  empty, a quote is weighed against replacing and any fitting, and nothing else. Under "Nobody has
  looked yet", the price doesn't change the verdict, the limit, the cards or the fault table (report.stet).
- **The repair after a failed fitting never costs less than your part plus the table's labor.** That's
  the repair that fitting's cost allows for, and not a quote that you type later (advice.stet).

Two more must always hold. They're about the controls, so they're only tested:

- **Scrolling never changes an answer,** whichever control the swipe starts on. That's tested with
  Chromium's emulated touch, and not on a real phone (controls.tests).
- **When one answer clears a price that you typed, the page says so truly, and you can undo it**
  (answers.tests).

## What else is proved

- **What each path costs,** to the nearest cent. A diagnosis costs the fee, and then the cheapest of
  repairing, replacing and fitting, for each fault by its odds. It counts on a repair just when the
  usual bill is within that fault's limit. Trying a part costs its price whether or not it helps. If
  it doesn't, a repair has no warranty, and that part isn't fitted again (plans.stet).
- **Fitting the part that was found** is offered just when it's an easy one that you would fit, and
  isn't the latest that you tried in vain. The part costs what you typed, or else the table's price.
  A repair after it costs the table's labor and the dearer of those two prices. The cost of fitting
  weighs working and failing by their chances, and is rounded to the cent with halves up
  (advice.stet, fitting.stet).
- **The other repairer's card** comes last, and costs that price plus the years after, whatever the
  fee or its credit. The price changes no other card's cost, and never raises the limit. It's emptied
  when the finding changes (report.stet, answers.stet).
- **Ties after the visit** go to the quote, then to the other repairer, then to replacing, and last to
  fitting (quote.stet).
- **A named fault's row** in the table has the big limit and, once there's a quote, agrees with the
  verdict. No other row follows the quote or the other repairer's price (report.stet). The words under
  "If so" are only tested.
- **A named fault stands at 100%** after the visit. Before it, neither the finding nor its part's price
  changes the odds, the verdict, the limit or the cards (odds.stet, report.stet).
- **Which paths are shown.** Before the visit, replacing and diagnosing always are. If there's any
  part to try, so is the best one, with the best next step if it fails. No part that's left out would
  be cheaper than the advised path (advice.stet).
- **The usual bills** are the table's, less what a warranty covers. It covers nothing once you've tried
  a part. An easy part can be tried without a diagnosis, at the table's price, unless you'd rather not
  or have already tried one (advice.stet).
- **The fees that a diagnosis is worth.** The page works out ranges of fees. A diagnosis is advised at
  every fee in them, and at no other (fees.stet). The sentence that states them is only tested.
- **The odds add up to exactly 100%,** among the faults and among each path's endings (odds.stet,
  plans.stet).
- **The chart's last point** for a path is the cost on its card (spending.stet). The years before it
  are only tested.
- **No appliance's answers are lost** by turning to another, or by starting another over
  (notebook.stet). That Undo brings back the ones that you cleared is only tested.
- **An Undo takes no other Undo away,** unless that would bring back the same answers, and answers
  that it replaces get an Undo of their own, unless they're just what the undone change left
  (history.stet). That the notices tell earlier answers from newer ones, and that each Undo is shown
  for its ten seconds, is only tested.
- **All allowed answers get a result.** Working out the verdict, the limits, the cards' costs, the fees
  and the yearly spending always ends, and never crashes or overflows. The same goes for reading an
  amount, and writing one to the cent. `stet prove` counts some helpers' claims as "for calls that
  return", and this shows that those calls do.

## What's only tested

- That each fault's odds, the remaining life, and the costs of keeping and replacing are the right
  figures. They're compared with sums done by hand. On generated answers, the costs are also compared
  with a month-by-month model, and the advised cost with a separate decision tree. And, but for
  rounding, a repair never saves more than a new machine's price, and saves just that at age 0 with
  no earlier repairs.
- That the page draws what it has worked out, since no claim can cover a view. A test reads back each
  kind of verdict, and others copy the limit from the page into the quote's field.
- The sentences around the verdict, including the ranges of fees, the distance from the usual bill and
  the warning of lower limits. Also the chance and cost of each ending on a card, the warning about
  the warranty, "Where the limit comes from", the rest of the tables, the chart and the map.
- Other ways of typing an amount, the fields and controls, "I fitted it, and it didn't help" and the
  list of tried parts, the notices, and saving.

## What's checked at run time

An answer's range is checked as it comes from a control or from storage. The views and the chart's
axis keep their guards on indexes and sums.

## Other rules that a user would notice

- A quote is the whole bill after any warranty, and before a credited fee comes off.
- What the technician found counts only after the visit. A named fault then stands at 100%, and the
  verdict says how far the quote is from its usual bill, which is after any warranty.
- The replies to a quote are accepting it, replacing and, if the named fault is an easy one, fitting
  its part. That isn't offered if you'd rather not, or have tried that same part in vain.
- Another repairer's price adds a last reply, whether or not a fault is named. It's the whole bill, so
  no warranty comes off it. It counts only after the visit, and moves the limit even without a quote.
  It's emptied when the finding changes.
- A credited fee never comes off another repairer's price, since it went to the first firm. With an
  $89 credit, another price of $350 makes the limit $439. A failed fitting never falls back on that price.
- Fitting costs the part, and works 70% or 90% of the time. Otherwise you replace the machine or pay
  for a repair, whichever is cheaper, with no warranty, no credit and no further fee. A tie goes to
  the repair. Its bill is the usual one, plus whatever your part costs over the table's price, and a
  cheaper part doesn't lower it. Fitting's cost is rounded to the nearest cent, halves up, before
  any comparison.
- The part's price can be typed after the visit. It returns to the table's when the finding changes,
  and doesn't change the usual bill in the fault table, or the quote's distance from it.
- If a change of finding drops the other repairer's price, or one that you typed for the part, a
  notice says which and offers an Undo. Otherwise there's no notice.
- "I fitted it, and it didn't help" makes that the part tried in vain, empties the quote and the
  other repairer's price, and unticks the credit. Its notice names those that there were, and says so
  if a running warranty is now void. It can be undone, like "Start over".
- After the visit, choosing the found part under "A part you've tried in vain" does just what that
  button does. Choosing another part, or choosing before the visit, only records it.
- Only the latest part tried in vain is remembered. If the pump didn't help, and then nor did the
  belt, finding the pump offers it again.
- The fault table gives each fault's own limit, even when no fault is named, and the best reply to its
  usual bill. Only a named fault's row counts the other repairer's price. Once there's a quote, that
  row has the verdict's reply.
- The limit is the highest quote at which accepting costs no more than any other reply. If even a free
  repair costs more than replacing, it's "None", and not $0.
- Before the visit, a diagnosis counts fitting as a third reply to each fault, at the table's price.
  The big limit weighs a quote only against replacing, and warns if some faults have a lower one.
  That warning appears only before the visit.
- Only one part is tried without a diagnosis. Fitting any part voids the warranty, and a failure
  lowers its fault's odds without ruling it out.
- Between replies, a tie goes to the quote, then to the other repairer, then to replacing, and last to
  fitting. Between paths, it goes to replacing, then to the part, and last to the diagnosis.
- A credited fee that's larger than the bill isn't refunded.
- A diagnosis can be the best first step at $89 and not at $60, since a cheaper call favors
  trying a part first. So the page gives each range of fees that it's worth, and not just the highest.
- A warranty covers the part or the whole bill, but not the fee.
- A machine's unused life is credited on moving out: all if it's taken along, half if it's sold, and
  none if it's left. So a cost can be below zero.
- Any machine, mended or new, lasts from half to one and a half times as long as expected. If it
  dies during the stay, another is bought at the full price.
- A mended machine is run until it dies, so a shorter life can sometimes raise the limit.
- Electricity counts only during the stay, even for a machine that's taken along.
- A finger moves a slider only by dragging it sideways. A tap on the track does nothing, and a drag
  that's interrupted, as by a call, is taken back.
- Ages run to 30 years, stays from 1 to 20, electricity to 80¢ a kWh, and prices to $99,999.99.
- An amount has at most two digits after its point, and commas only between its thousands.
- A price that can't be read goes back to what it was before the edit, and the page says so. A
  quote or another repairer's price that can't be read counts as none.
- Each appliance keeps its own answers. "Start over" clears only the open one's, and can be undone
  for ten seconds.
- An Undo brings back all of that appliance's answers as they were. If it replaces answers that were
  given since, it can be undone in its turn, and its notice says whether you now have the earlier or
  the newer ones. So does any other notice that the Undo has overtaken.
- All tabs show the same answers. A change in one clears anything half-typed in the others.
- The figures behind the odds and the remaining life are in the page's "See the table and the assumptions".

## The code

All of it is in site/src. The rules have no vars or views. `catalog` and `sheets` are the made-up
table, `odds` and `outlook` turn `answers` into chances and costs, `fitting`, `quote`, `plans`,
`advice` and `fees` decide, and `report` states the verdict. `lifespan`, `money`, `words`, `spending`
and `notebook` are their helpers, and the longer lemmas are in site/src/proofs. `history` keeps what
can be undone, `owner` is the state, and the rest are views.

The page uses Stet's look, data_table, tabs, dialog, toasts and icons. It leaves out tooltips, since
the chart's figures are in its legend, for the year that a slider or the pointer picks. The
appliances are plain buttons, as they change the whole page and not a panel. Stet has no part for
charts here, so those are SVG.
