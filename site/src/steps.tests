// Steps and readings that the page tests share.
import test_tabs { BrowserTab, css, open_tab }

pub fn text(tab: BrowserTab, selector: Str) -> Text { tab.texts(css(selector)).join(" | ") }

// What each notice says, newest first.
pub fn notices(tab: BrowserTab) -> List<Text> { tab.texts(css("[data-kind] > :first-child")) }

pub fn reply(tab: BrowserTab, question: Str, label: Str) {
  tab.click(css("[aria-label=\"{question}\"] label", text: label))
}

// A washer whose sums can be done by hand. A new one is worth $5 a month and runs on $66 a year,
// and the old one has 84 months left and runs on $81.84. Over one year, taking it along:
//   replacing costs 720 + 66 − 660 = $126, and keeping costs 81.84 − 360 = −$278.16.
// So keeping saves $404.16. The bills are $185, $165, $150, $380, $310 and $580, and their chances
// are 22%, 14%, 12%, 16%, 20% and 16%.
pub fn open_worked_example() -> BrowserTab {
  tab = open_tab("/")
  tab.type("A new one, installed", "720")
  tab.type("Electricity", "30")
  tab.type("You expect to stay", "1")
  tab.click("Take it along")
  tab
}

pub const finding_field = "What did the technician find?"
pub const part_field = "The part, if you buy it yourself"
pub const quote_field = "The quote, after any warranty"
pub const other_field = "Another repairer's price"
pub const tried_field = "A part you've tried in vain"
pub const credit_switch = "The fee is credited toward a repair"

// The fresh washer, after the visit. Its stay costs $280.53 if it's mended and $693.83 if it's
// replaced, and the $89 fee is credited.
pub fn open_with_finding(fault: Str) -> BrowserTab {
  tab = open_tab("/")
  tab.click("I've paid for a diagnosis")
  tab.type(finding_field, fault)
  tab
}

// The same with no credit, and a quote of $480, which costs $760.53 to accept.
pub fn open_with_two_prices(fault: Str, other_price: Str) -> BrowserTab {
  tab = open_with_finding(fault)
  tab.click("The fee is credited toward a repair")
  tab.type(quote_field, "480")
  tab.type(other_field, other_price)
  tab
}
