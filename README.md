# Repair It or Replace It

Your washer, dryer, dishwasher or fridge has stopped, and a technician charges just to look. This web
page helps you choose between replacing it now, trying a cheap part and paying for a diagnosis. It
shows the best bet over the years that you expect to stay, and the *limit*, which is the highest repair
quote that you should accept. There's no server, so your answers stay in your browser. Its faults, odds
and prices are made up, and you can read them under "See the table and the assumptions".

## Running it

The page is written in Stet, whose pages are experimental. You need Stet and Node 22.15 or later, and
a few of the tests need Chromium. Run the first of these commands, and open the address that it prints.

    stet run --watch    # serves the page
    stet test           # runs the tests
    stet prove          # proves the claims
    stet release        # writes the site to site/dist

## An example

Your five-year-old washer won't turn, and its lights are flashing. A fresh page opens on the washer,
and supposes that you'll stay five years and that the $89 fee is credited toward a repair.

1. Answer "No" to "Is water left in the drum?", and "Yes" to both "Does the drum stay still?" and "Are
   the lights dead or flashing?". Set "Age" to 5. The likeliest fault is now the control board, at 41.1%.
2. Read the three cards. Over the five years, you can expect replacing to cost $693.83, trying a new
   door lock $520.67, and a diagnosis $504.43. So the best bet is "Pay for a diagnosis", as it would be
   at any fee up to $258.17. The limit is $565.25.
3. The technician comes, blames the control board and quotes $420. Choose "I've paid for a diagnosis",
   pick "Control board" under "What did the technician find?", and type 420 as the quote.
4. The page says "Accept the quote", since it's $145.25 under your limit. From here on that costs
   $548.58, against $693.83 for replacing.
5. Another firm offers to do the job for $300, so type 300 under "Another repairer's price". The limit
   falls to $389.00, which is that price plus your credit. The advice becomes "Use the other
   repairer", at $517.58.

## What's proved and what's only tested

These are proved for all the answers that the page allows:

- Each rule below that starts in bold holds, apart from the two that are marked as only tested.
- Each fault's bills and part follow from the table and your answers. The right paths and replies are
  offered, each at its true cost to the cent, and ties between replies go as the rules say.
- Each fault's row in the table has the right limit and reply, and a named fault stands at 100%.
- A diagnosis is advised at just the fees that the page works out. The odds add up to exactly 100%,
  among the faults and among a path's endings. The chart ends at the costs on the cards.
- A new finding drops the prices that went with the old one. No appliance's answers are lost by turning
  to another or starting another over. An Undo loses neither the answers that another would bring back,
  nor any that you gave meanwhile.
- Working out the verdict, the limits, the costs, the fees and the yearly spending always ends, and
  never crashes or overflows. The same goes for reading an amount, and writing one to the cent.

All the proofs share two gaps:

- They take each fault's odds, and the costs of keeping and replacing the machine, as given. That
  those are the right figures is only tested, against sums done by hand and a month-by-month model.
- They cover what the page works out. Taking your answers from the controls, saving them and drawing
  the results are only tested.

Everything else is only tested. That includes the sentences around the verdict, the warnings, "Where
the limit comes from", the figures for each ending, the chart's earlier years, the map, the notices and
what "I fitted it, and it didn't help" clears. A separate decision tree also checks the advised cost.
At run time, each answer's range is checked as it comes from a control or from storage, and the views
and the chart's axis keep their guards on indexes and sums.

## The rules

Those that start in **bold** must always hold. SPEC.md has the owner's brief.

### The best bet

- **The advised path or reply has the lowest expected cost among those shown,** both exactly and to the
  cent. Its card alone has the "Best bet" ribbon, and the verdict names it. A part or a diagnosis is
  advised only if it beats replacing.
- Before the visit, the paths are replacing, the best part to try if there is one, and a diagnosis. A
  tie goes to the earliest of those.
- After it, the replies are accepting the quote, using another repairer, replacing, and fitting the
  part that was found. A tie goes to the earliest of those.
- **A diagnosis costs what the page will later advise.** To the cent, that's the fee plus the best
  reply to each fault, fitting included, averaged by their odds. It supposes the usual bill, the table's
  price for the part and no other repairer.
- The page gives each range of fees that a diagnosis is worth. There can be several, since a cheaper
  call favors trying a part first.

### The quote, the fee and the limit

- A quote is the whole bill after any warranty, and before a credited fee comes off. A warranty covers
  the part or the whole bill, but not the fee.
- **A fee already paid never counts in favor of repairing, unless it's credited.** With no credit, the
  verdict, limit and cards after the visit are those of a free one. A credit counts as that much off the
  quote and no more, and any excess isn't refunded. If a machine costs more to keep than to replace, no
  credit, cheap part or cheap repairer saves it.
- **A quote one cent above the limit changes the advice.** Every quote up to the limit is accepted, and
  every one above it is refused. If even a free repair costs more than replacing, the limit is "None",
  and not $0. The limit reads back as the same amount, with or without its dollar sign and commas.
- **The limits that you see before the visit still hold after it,** unless you type another repairer's
  price or your own price for the part. The big limit holds if no fault is named, and otherwise that
  fault's does.
- Before the visit, the big limit weighs a quote only against replacing. It warns then, and only then, if
  some faults have a lower one.

### The finding and the fault table

- A finding and its part's price count only after the visit. The named fault then stands at 100%, and
  the verdict says how far the quote is from its usual bill. That's the table's, less any warranty,
  whatever you pay for the part.
- The table gives each fault's own limit, and the best reply to its usual bill. Only a named fault's row
  follows the quote and the other repairer's price, so it agrees with the verdict.
- A new finding empties the other repairer's price, and returns the part's price to the table's.

### Trying or fitting a part

- You're offered only an easy part, and none if you'd rather not. You pay for it whether or not it
  helps, and it voids the warranty. The right part works 70% of the time, or 90% if you're handy.
- Only one part is tried without a diagnosis, at the table's price, with the best next step if it fails.
  A failure lowers its fault's odds without ruling it out.
- After the visit you can fit the part that was found, at a price that you type or else the table's,
  unless it's the one that you tried in vain. Only the latest such part is remembered.
- If that fitting fails, you replace the machine or pay for a repair, whichever is cheaper, and a tie goes
  to the repair. It has no warranty, credit or further fee, and is never at the other repairer's price.
  Fitting's cost is rounded to the nearest cent, halves up, before any comparison.
- **The repair after a failed fitting never costs less than your part plus the table's labor.** Its bill
  is that labor plus the dearer of your price and the table's. That's the repair that fitting's cost
  allows for, and not a quote that you type later.
- "I fitted it, and it didn't help" makes that the part tried in vain, empties the quote and the other
  repairer's price, and unticks the credit. After the visit, choosing the found part under "A part
  you've tried in vain" does the same. Any other choice there is only recorded.

### Another repairer's price

- **It counts only once it's typed, and only after the visit.** It then moves the limit even without a
  quote or a named fault, but never raises it.
- It adds a last card, which costs that price plus the years after, and changes no other card's cost.
  It's the whole bill, so neither a warranty nor the first firm's credit comes off it.

### The years ahead

- Any machine, mended or new, lasts from half to one and a half times as long as expected. If it dies
  during the stay, another is bought at the full price. A mended machine is run until it dies, so a
  shorter life can sometimes raise the limit.
- A machine's unused life is credited on moving out: all if it's taken along, half if it's sold, and none
  if it's left. So a cost can be below zero.
- Electricity counts only during the stay, even for a machine that's taken along.

### Answering

- Ages run to 30 years, stays from 1 to 20, electricity to 80¢ a kWh, and prices to $99,999.99. A quote
  or another repairer's price can be up to $9,999,999.99.
- An amount has at most two digits after its point, and commas only between its thousands. A price that
  can't be read goes back to what it was before the edit, and the page says so. A quote or another
  repairer's price that can't be read counts as none.
- **Scrolling never changes an answer,** whichever control the swipe starts on. This is only tested, with
  Chromium's emulated touch and not on a real phone.
- A finger moves a slider only by dragging it sideways. A tap on the track does nothing, and an
  interrupted drag is taken back.
- Each appliance keeps its own answers, and "Start over" clears only the open one's. All tabs show the
  same answers, and a change in one clears anything half-typed in the others.

### Undo

- **When one answer clears a price that you typed, the page says so truly, and you can undo it.** This
  is only tested.
- "Start over", a failed fitting and a new finding that drops a typed price each put up a notice, with
  an Undo that lasts ten seconds. The last two name just what they cleared, and a failed fitting's says
  so if a running warranty is now void.
- An Undo brings back all of that appliance's answers, and takes no other Undo away unless that would
  bring back the same ones. Answers that you gave meanwhile get an Undo of their own. That notice, and
  any other that the Undo has overtaken, says whether you now have the earlier or the newer answers.

## The code

All of it is in site/src. The rules have no vars or views, so that they can be proved. This is the order
in which they turn answers into a verdict.

| Files | What they do |
|-|-|
| `catalog`, `sheets`, `answers` | They hold the made-up table, and what the owner has said. |
| `odds`, `lifespan`, `outlook` | They work out each fault's chance, and what keeping and replacing cost. |
| `pricing`, `situation` | They price each fault, and gather the `Terms` that a quote is weighed against. |
| `fitting`, `quote` | They cost each reply to a quote. `Terms.limit` is the one formula for a limit. |
| `plans`, `planner`, `advice` | They describe each path, cost it, and pick the best. |
| `fees`, `spending` | They find the fees that a diagnosis is worth, and each year's spending. |
| `report` | It states the verdict, the limits and the cards, which the views only draw. |

`money` and `words` write amounts and phrases. `owner` is the page's state, with `notebook` for what's
saved and `undo` for what can be brought back. The rest are views, starting from `app`.

specs/ says what the paths and the report should come to, and proofs/ has the longer lemmas. The specs,
and the slow models in the tests, may look like copies of the code that they check. Don't merge them
with it, since one slip would then change both.

A file's tests are beside it, and all those of Undo are in undo.tests. The other repairer, the layout
and the example above have test files of their own. steps.tests and samples.tests hold what tests share.

The page uses Stet's look, data_table, tabs, dialog, toasts and icons. It leaves out tooltips, since
the chart's figures are in its legend, for the year that a slider or the pointer picks. The
appliances are plain buttons, as they change the whole page and not a panel. Stet has no part for
charts here, so those are SVG.
