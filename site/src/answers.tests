// What one answer does to the others, and what the page says of it.
import test_tabs { BrowserTab }
import ./steps {
  credit_switch, notices, open_with_finding, other_field, quote_field, text, tried_field,
}

with test_tabs

fn open_with_both_prices(fault: Str) -> BrowserTab {
  tab = open_with_finding(fault)
  tab.type(quote_field, "480")
  tab.type(other_field, "350")
  tab
}

fn prices(tab: BrowserTab) -> List<Text> { [tab.value(quote_field), tab.value(other_field)] }

test "choosing the found part as tried clears both prices and the credit, and can be undone" {
  tab = open_with_both_prices("Drive belt")
  tab.focus(tried_field)
  tab.type(tried_field, "Drive belt")
  expect prices(tab) == ["", ""] and not tab.is_checked(credit_switch)
  expect text(tab, "#limit") == "$413.30" and tab.is_focused(tried_field)
  expect notices(tab) == [
    "The drive belt now counts as tried. The quote, its credit and the other repairer's price were cleared.",
  ]

  tab.click("Undo")
  expect tab.value(tried_field) == "" and prices(tab) == ["480", "350"]
  expect tab.is_checked(credit_switch)
  expect text(tab, "#advice, #limit, .best .cost")
    == "Fit the drive belt yourself | $159.00 | $350.53"

  tab.type(tried_field, "Drive belt")
  tab.type(quote_field, "480")
  expect text(tab, "#advice, .cost") == "Replace it now | $760.53 | $693.83"
}

test "choosing another part, or choosing before the visit, only records it" {
  tab = open_with_both_prices("Drive belt")
  tab.type(tried_field, "Drain pump")
  expect tab.value(tried_field) == "0" and text(tab, "#limit") == "$159.00"

  tab.click("Nobody has looked yet")
  tab.type(tried_field, "Drive belt")
  tab.click("I've paid for a diagnosis")
  expect tab.value(tried_field) == "2" and prices(tab) == ["480", "350"]
  expect tab.is_checked(credit_switch) and notices(tab).is_empty()
}

test "a free quote goes with the warranty, and either notice says that it's void" {
  tab = open_with_finding("Drive belt")
  tab.click("Parts and labor")
  tab.type(quote_field, "0")
  if each(true, false) {
    tab.type(tried_field, "Drive belt")
  } else {
    tab.click("I fitted it, and it didn't help")
  }

  expect tab.value(quote_field) == ""
  expect notices(tab) == [
    "The drive belt now counts as tried, so the warranty is void. The quote and its credit were cleared.",
  ]
}
