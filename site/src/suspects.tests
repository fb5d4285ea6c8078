import test_tabs { css, open_tab }
import ./sheets
import ./steps {
  before_visit, no_finding, open_with_finding, open_with_prices, open_worked_example, other_field,
  part_field, quote_field, reply, text, tried_field,
}

with test_tabs

test "a symptom reorders the faults, and each is judged at its usual bill" {
  tab = open_worked_example()
  reply(tab, "Was it grinding or rumbling?", "Yes")

  // These are 144, 110, 64, 24, 20 and 14, out of 376.
  expect text(tab, ".odds .fault")
    == "Drum bearings | Drain pump | Motor | Drive belt | Control board | Door lock"
  expect text(tab, ".odds .letter") == "F | A | D | C | E | B"
  expect text(tab, ".odds .chance") == "38.3% | 29.3% | 17.0% | 6.4% | 5.3% | 3.7%"
  expect text(tab, ".odds .bill") == "$580 | $185 | $380 | $150 | $310 | $165"
  expect text(tab, ".odds .toned") == "Replace | Repair | Repair | Repair | Repair | Repair"
}

test "a fault's glow has an area in proportion to its odds" {
  tab = open_worked_example()
  bearings = css(`.glow[cx="130"]`)
  expect tab.attribute(bearings, "r") == "25"  // That's 62 × √0.16.
  reply(tab, "Was it grinding or rumbling?", "Yes")
  expect tab.attribute(bearings, "r") == "38"
  reply(tab, "Was it grinding or rumbling?", "Not sure")
  expect tab.attribute(bearings, "r") == "25"
}

test "an earlier repair shifts the odds, and lowers the limit" {
  tab = open_worked_example()
  tab.click(css(".repairs label", text: "Drain pump"))
  expect tab.texts(css(".odds .chance"))[0] == "36.1%"  // That's 44 out of 122.

  // It now has 76 months left, and each of the 8 that it lost was worth $5.
  expect text(tab, "#limit") == "$453.16"
}

test "a warranty lowers the bills" {
  tab = open_worked_example()
  tab.click("Parts only")
  expect text(tab, ".odds .bill") == "$130 | $130 | $120 | $170 | $420 | $125"
  tab.click("Parts and labor")
  expect tab.texts(css(".odds .bill")) == List.filled(6, "Covered")
}

test "a fault's bar is as long as its odds" {
  tab = open_worked_example()
  expect tab.attribute(css("tr:first-child .track span"), "style") == "width: 22%;"
}

test "a finding stands at 100%, but only after the visit" {
  tab = open_with_finding("Drum bearings")
  tab.reload()
  expect tab.texts(css(".odds .fault"))[0] == "Drum bearings"
  expect text(tab, ".odds .chance") == "100.0% | 0% | 0% | 0% | 0% | 0%"
  expect tab.attribute(css(`.glow[cx="130"]`), "r") == "62" and tab.count(css(`.glow[r="0"]`)) == 5

  tab.click(before_visit)
  expect text(tab, ".odds .chance") == "22.0% | 20.0% | 16.0% | 16.0% | 14.0% | 12.0%"
}

test "each fault has its own limit, and a handy owner fits the easy ones" {
  tab = open_tab("/")
  expect text(tab, ".odds .fault")
    == "Drain pump | Control board | Motor | Drum bearings | Door lock | Drive belt"
  expect text(tab, ".odds .limit") == "$199.50 | $502.30 | $502.30 | $502.30 | $183.50 | $159.00"

  tab.click("I'm handy")
  expect text(tab, ".odds .limit") == "$162.50 | $502.30 | $502.30 | $502.30 | $150.50 | $129.00"
  expect text(tab, ".odds .toned")
    == "Fit it yourself | Repair | Repair | Replace | Fit it yourself | Fit it yourself"

  tab.type(tried_field, "Drive belt")
  expect text(tab, ".odds tbody tr:last-child :is(.fault, .limit, .toned)")
    == "Drive belt | $502.30 | Repair"
  tab.type("Age", "30")
  expect tab.texts(css(".odds .limit")) == List.filled(6, "None")
}

test "a part's real price sets its own fault's limit, and no other's" {
  tab = open_with_finding("Drive belt")
  tab.type(part_field, "60")
  expect text(tab, ".odds .letter") == "C | A | B | D | E | F"
  expect text(tab, "#limit, .odds .limit")
    == "$204.50 | $204.50 | $199.50 | $183.50 | $502.30 | $502.30 | $502.30"
}

const named_row = ".odds tbody tr:first-child :is(.fault, .limit, .toned)"

test "only the named fault's row follows the other repairer's price" {
  tab = open_with_prices("Drive belt", "120", :no_credit)
  expect text(tab, named_row) == "Drive belt | $70.00 | Fit it yourself"
  tab.type(other_field, "60")
  expect text(tab, ".odds .letter") == "C | A | B | D | E | F"
  expect text(tab, ".odds .limit") == "$60.00 | $110.50 | $94.50 | $413.30 | $413.30 | $413.30"
  expect text(tab, ".odds .toned")
    == "Other repairer | Fit it yourself | Fit it yourself | Repair | Repair | Replace"
  expect text(tab, ".odds .tone-elsewhere") == "Other repairer"
}

test "with no fault named, no row follows the quote or the other price" {
  tab = open_with_prices(no_finding, "60", :no_credit)
  expect text(tab, "#advice, #limit") == "Use the other repairer | $60.00"
  expect text(tab, ".odds .limit") == "$110.50 | $413.30 | $413.30 | $413.30 | $94.50 | $70.00"
  expect text(tab, ".odds .toned")
    == "Fit it yourself | Repair | Repair | Replace | Fit it yourself | Fit it yourself"
}

test "the named fault's row replies to the quote, or to its usual bill until there is one" {
  tab = open_with_finding("Drive belt")
  expect text(tab, named_row) == "Drive belt | $159.00 | Repair"
  tab.type(quote_field, "480")
  expect text(tab, "#advice, {named_row}")
    == "Fit the drive belt yourself | Drive belt | $159.00 | Fit it yourself"

  // The usual bill is $150, which is over the limit that the other price sets.
  tab.type(quote_field, "")
  tab.type(other_field, "60")
  expect text(tab, named_row) == "Drive belt | $149.00 | Other repairer"
  tab.type(quote_field, "149")
  expect text(tab, "#advice, {named_row}") == "Accept the quote | Drive belt | $149.00 | Repair"

  tab.type(other_field, "")
  tab.type(quote_field, "480")
  tab.type("Age", "12")
  expect text(tab, "#advice, {named_row}") == "Replace it now | Drive belt | $109.31 | Replace"
}

test "a new dryer's symptoms can make a fault very unlikely, but don't rule it out" {
  tab = open_tab("/")
  tab.click("Dryer")
  tab.type("Age", "0")
  expect tab.attribute("Age", "aria-valuetext") == "under a year"
  for symptom in sheets.dryer.symptoms {
    is_shown = symptom.question == "Do the clothes stay cold?"
    reply(tab, symptom.question, if is_shown { "Yes" } else { "No" })
  }

  expect text(tab, ".odds tbody tr:is(:first-child, :last-child) :is(.fault, .chance)")
    == "Heating element | 68.8% | Motor | <0.1%"
  expect text(tab, "#advice, #limit") == "Try a new thermal fuse | $839.00"
}
