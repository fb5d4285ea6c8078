# Repair It or Replace It

Your washer, dryer, dishwasher or fridge has stopped, and a technician charges just to look. This
page compares replacing it now, trying a cheap part and paying for a diagnosis, over the years that
you expect to stay. It shows the best bet, the most that a diagnosis is worth, and the highest repair
quote to accept. **Its faults, odds and prices are made up.**

Answer what you can, and watch the odds move on the blueprint. If you try the part in vain, say so.
Once the technician has been, choose "I've paid for a diagnosis" and type the quote. The link at the
bottom shows the fault table and the assumptions. There's no server, and answers stay in your browser.

It's written in Stet, whose pages are experimental. You need Node 22.15 or later, and Chromium for a
few of the tests.

    stet run --watch    # serves the page
    stet test
    stet prove
    stet release        # writes the site to site/dist

## The rules, and what's proved

These are proved for any costs and odds, in calls that return.

- **The advised path has the lowest expected cost among those shown,** both exactly and when rounded
  to the cent. Before the visit, replacing and diagnosing are always among them, and a part or a
  diagnosis is advised only if it beats replacing (advice.stet). For a quote, the advice is the
  cheaper of accepting it and replacing (quote.stet).
- **A fee already paid never counts in favor of repairing, unless it's credited.** If it isn't, the
  limit and the advice on a quote are those of a free visit. If it is, it counts as that much off the
  quote and no more, and never saves a machine that costs more to keep than to replace (quote.stet).
- **A quote one cent above the limit changes the advice.** Every quote up to the limit is accepted,
  and every one above it is refused. If there's no limit, all are refused (quote.stet).
- The faults' odds add up to exactly 100%, and a path's outcomes add up to the same as the odds
  that it's given (odds.stet, plans.stet).
- A diagnosis is advised at the stated highest fee, and not at one cent more, unless that fee is the
  largest that can be typed (advice.stet).

## What's only tested

- The figures that go into those rules: each fault's odds and bill, the remaining life, the running
  costs, and so each path's expected cost. They're compared with sums done by hand, and the advised
  cost with a separate decision tree on generated answers.
- That the part on offer is the best one to try, and that a diagnosis is advised at every fee below
  the highest and at none further above it.
- Reading and writing amounts, saving, and all that the page draws, including that it shows the
  advice and the limit that the rules gave.

## The code

All of it is in site/src. The rules have no vars or views. `catalog` and `sheets` are the made-up
table, `odds` and `outlook` turn `answers` into chances and costs, and `quote`, `plans` and `advice`
decide. `money`, `spending` and `notebook` are their helpers. `owner` is the state, and the rest are
views and their wording.

The page uses Stet's look, data_table, tabs, dialog, toasts and icons. It leaves out tooltips, since
the chart's figures are in its legend, where a phone can read them too. The appliances are plain
buttons, as they change the whole page and not a panel. Stet has no part for charts here, so those
are SVG.
