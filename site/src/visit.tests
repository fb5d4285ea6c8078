// The quote, the limit and the fee, once the technician has been.
import test_tabs { BrowserTab, open_tab }
import ./steps {
  after_visit, credit_switch, fee_field, finding_field, no_finding, open_with_finding,
  open_worked_example, quote_field, text,
}

with test_tabs

fn open_worked_example_after_visit() -> BrowserTab {
  tab = open_worked_example()
  tab.click(after_visit)
  tab
}

test "a quote at the limit is accepted, and one cent more isn't" {
  tab = open_worked_example_after_visit()
  tab.type(quote_field, "493.16")
  expect text(tab, "#advice, .best h3") == "Accept the quote | Accept the quote"
  expect text(tab, "#gap") == "That's exactly your limit. A tie goes to the repair."
  expect text(tab, ".cost") == "$126.00 | $126.00"

  tab.type(quote_field, "493.17")
  expect text(tab, "#advice, .best h3") == "Replace it now | Replace it now"
  expect text(tab, "#gap") == "That's $0.01 over your limit."
  expect text(tab, ".cost") == "$126.01 | $126.00"
}

test "the limit that's shown before the visit is the one that holds after it" {
  tab = open_tab("/")
  tab.type("Age", each("1", "9"))
  tab.click(each("Leave it", "Parts only", credit_switch))
  written = text(tab, "#limit")
  limit = money.parse(written) else panic("these all have a limit")
  tab.click(after_visit)
  tab.type(quote_field, written)
  expect text(tab, "#advice") == "Accept the quote"
  tab.type(quote_field, money.exact(limit + 1))
  expect text(tab, "#advice") == "Replace it now"
}

test "a limit above the highest price can still be typed as a quote" {
  tab = open_worked_example_after_visit()
  tab.type(fee_field, "99,999.99")
  expect text(tab, "#limit") == "$100,404.15"
  tab.type(quote_field, "$100,404.15")
  expect text(tab, "#advice") == "Accept the quote"
  tab.type(quote_field, "$100,404.16")
  expect text(tab, "#advice") == "Replace it now"
}

test "a paid fee counts only while it's credited" {
  tab = open_worked_example_after_visit()
  tab.type(quote_field, "450")
  expect text(tab, "#gap") == "That's $43.16 under your limit."
  expect text(tab, ".best p") == "That's $361.00 still to pay, and −$278.16 for the years after."

  tab.click(credit_switch)
  for fee in ["0", "89", "900"] {
    tab.type(fee_field, fee)
    expect text(tab, "#advice, .cost") == "Replace it now | $171.84 | $126.00"
  }

  expect text(tab, "#sunk")
    == "The $900 you paid is gone whatever you do, so it's no reason to repair."
}

test "a quote that's erased or mistyped leaves no advice behind" {
  tab = open_worked_example_after_visit()
  tab.type(quote_field, "200")
  expect text(tab, "#advice") == "Accept the quote"
  typed = each("", "20o0")
  tab.type(quote_field, typed)
  expect text(tab, "#advice, #gap, .cost") == "That depends on the quote"
  expect text(tab, ".money small").is_empty() == typed.is_empty()
}

test "a quote with a point between its thousands isn't taken for a dollar or two" {
  tab = open_worked_example_after_visit()
  tab.type(quote_field, "1.400")
  expect text(tab, "#advice") == "That depends on the quote"
  expect text(tab, ".money small") == "Type an amount such as 89.50, up to $9,999,999.99."
}

test "no quote is needed if even a free repair isn't worth it" {
  tab = open_worked_example_after_visit()
  tab.type("Age", "30")
  expect text(tab, "#advice") == "Replace it now"
  tab.type(quote_field, "0")
  expect text(tab, "#advice, #limit") == "Replace it now | None"
}

test "the verdict says how far the quote is from the usual bill of what was found" {
  tab = open_with_finding("Drive belt")
  expect text(tab, "#usual") == ""
  tab.type(quote_field, "480")
  expect text(tab, "#usual")
    == "The quote is $330.00 over the usual bill for the drive belt, which is $150."
  tab.type(finding_field, "Drum bearings")
  expect text(tab, "#usual")
    == "The quote is $100.00 under the usual bill for the drum bearings, which is $580."

  tab.click("Parts only")
  tab.type(quote_field, "420")
  expect text(tab, "#usual")
    == "The quote is just the usual bill for the drum bearings, which is $420 under your warranty."
  tab.type(finding_field, no_finding)
  expect text(tab, "#usual") == ""
}
