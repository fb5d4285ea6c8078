# Notes

## Open questions
- The spec doesn't settle ties. A quote exactly at the limit is accepted. Between paths, a tie goes
  to replacing, then to the part, and last to the diagnosis.
- Sometimes even a free repair costs more than replacing. The page then gives the limit as "None",
  and not $0, since no quote changes the advice.
- Should a credited fee that's larger than the bill be refunded? It isn't.
- Should the owner be able to fit the part herself after a diagnosis? That isn't offered, so the
  limit only weighs a quote against replacing, and is the same for every fault.

## Rules that must always hold
- The advised path has the lowest expected cost among those shown.
- A fee already paid never counts in favor of repairing, unless it's credited toward the bill.
- A quote at the stated limit is accepted, and one a cent above it isn't.

## Other rules that a user would notice
- A quote is the whole bill after any warranty, and before a credited fee comes off.
- Once the fee is paid, the only paths shown are accepting the quote and replacing.
- Only one part is ever tried. That voids the warranty, and a failure lowers its fault's odds without ruling it out.
- A warranty covers the part or the whole bill, but not the fee.
- A machine's unused life is credited on moving out: all if it's taken along, half if it's sold, and
  none if it's left. So a cost can be below zero.
- If the stay outlasts a new machine, its successor is charged only for the months that it's used.
- Ages run to 30 years, stays from 1 to 20, electricity to 80¢ a kWh, and prices to $99,999.99.
- A price that can't be read goes back to what it was before the edit, and the page says so. A
  quote that can't be read counts as no quote.
- Each appliance keeps its own answers. "Start over" clears only the open one's, and can be undone for ten seconds.
- The figures behind the odds and the remaining life are in the page's "See the table and the assumptions".
