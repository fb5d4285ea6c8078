// Another repairer's price, as the page weighs it against a quote.
import test_tabs
import ./steps {
  after_visit, before_visit, credit_switch, finding_field, no_finding, open_with_prices,
  other_field, quote_field, text,
}

with test_tabs

test "another repairer's price adds a last card, unless it's empty or can't be read" {
  tab = open_with_prices("Motor", "350", :no_credit)
  expect text(tab, ".path h3") == "Accept the quote | Replace it now | Use the other repairer"
  expect text(tab, "#advice, #limit, .cost")
    == "Use the other repairer | $350.00 | $760.53 | $693.83 | $630.53"
  expect text(tab, ".best p") == "That's $350.00 to pay, and $280.53 for the years after."

  typed = each("", "abc")
  tab.type(other_field, typed)
  expect text(tab, "#advice, #limit, .cost") == "Replace it now | $413.30 | $760.53 | $693.83"
  expect text(tab, ".money small").is_empty() == typed.is_empty()
}

test "the other repairer's price is the limit, even without a quote or a named fault" {
  tab = open_with_prices(each("Motor", no_finding), "350", :no_credit)
  tab.type(quote_field, "350.00")
  expect text(tab, "#advice") == "Accept the quote"
  expect text(tab, "#gap") == "That's exactly your limit. A tie goes to the quote."
  tab.type(quote_field, "350.01")
  expect text(tab, "#advice") == "Use the other repairer"
  tab.type(quote_field, "")
  expect text(tab, "#advice, #limit, .cost") == "That depends on the quote | $350.00"
}

test "the other repairer wins a tie with replacing, but can't save a worn-out machine" {
  tab = open_with_prices("Motor", "413.30", :no_credit)
  expect text(tab, "#advice, #limit, .cost")
    == "Use the other repairer | $413.30 | $760.53 | $693.83 | $693.83"
  tab.type(other_field, "413.31")
  expect text(tab, "#advice, #limit") == "Replace it now | $413.30"

  tab.type("Age", "20")
  tab.type(other_field, "0")
  expect text(tab, "#advice, #limit, .tone-elsewhere .cost") == "Replace it now | None | $696.35"
}

test "the other repairer wins a tie with fitting, whose own cost stays as it is" {
  tab = open_with_prices("Drive belt", "120", :no_credit)
  expect text(tab, ".path h3")
    == "Accept the quote | Replace it now | Fit the drive belt yourself | Use the other repairer"
  for (price, stated, cost) in [
    ("120", "Fit the drive belt yourself | $70.00", "$400.53"),
    ("70", "Use the other repairer | $70.00", "$350.53"),
    ("60", "Use the other repairer | $60.00", "$340.53"),
  ] {
    tab.type(other_field, price)
    expect text(tab, "#advice, #limit") == stated
    expect text(tab, ".cost") == "$760.53 | $693.83 | $350.53 | {cost}"
  }
}

test "the other repairer doesn't credit the fee, and its card says so" {
  tab = open_with_prices("Motor", "350", :no_credit)
  tab.click(credit_switch)
  expect text(tab, "#advice, #limit, .cost")
    == "Use the other repairer | $439.00 | $671.53 | $693.83 | $630.53"
  expect text(tab, ".best p").ends_with("after. The $89 credit doesn't come off this bill.")
  tab.type(quote_field, "439")
  expect text(tab, "#advice") == "Accept the quote"
}

test "the other price outlasts a reload, and changes nothing while nobody has looked" {
  tab = open_with_prices("Motor", "350", :no_credit)
  tab.reload()
  expect tab.value(other_field) == "350"
  tab.click(before_visit)
  expect text(tab, "#limit, .cost") == "$413.30 | $693.83 | $618.92 | $604.40"
  with_price = text(tab, "main")

  tab.click(after_visit)
  expect text(tab, "#limit") == "$350.00"
  tab.type(other_field, "")
  tab.click(before_visit)
  expect text(tab, "main") == with_price
}

test "another price that can't be read goes with its finding too" {
  tab = open_with_prices("Motor", "35o", :no_credit)
  expect text(tab, ".money small") == "Type an amount such as 89.50, up to $9,999,999.99."
  tab.type(finding_field, each("Drain pump", no_finding))
  expect tab.value(other_field) == "" and text(tab, ".money small") == ""
}
