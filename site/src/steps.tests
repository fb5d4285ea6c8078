// The labels, steps and readings that the page tests share.
import json
import test_tabs { BrowserTab, css, open_blank_tab, open_tab }
import ./answers { Answers }
import ./notebook { Notebook }

pub const before_visit = "Nobody has looked yet"
pub const after_visit = "I've paid for a diagnosis"

pub const price_field = "A new one, installed"
pub const fee_field = "The fee just to look"
pub const credit_switch = "The fee is credited toward a repair"
pub const tried_field = "A part you've tried in vain"

pub const finding_field = "What did the technician find?"
pub const no_finding = "Not sure, or something else"
pub const part_field = "The part, if you buy it yourself"
pub const quote_field = "The quote, after any warranty"
pub const other_field = "Another repairer's price"
pub const fitted_button = "I fitted it, and it didn't help"

pub fn text(tab: BrowserTab, selector: Str) -> Text { tab.texts(css(selector)).join(" | ") }

// What each notice says, newest first.
pub fn notices(tab: BrowserTab) -> List<Text> { tab.texts(css("[data-kind] > :first-child")) }

pub fn reply(tab: BrowserTab, question: Str, label: Str) {
  tab.click(css("[aria-label=\"{question}\"] label", text: label))
}

const storage_key = "notebook"

// The page hears these three as another tab's changes.
pub fn store_text(tab: BrowserTab, stored: Str) { tab.store(:local, storage_key, stored) }
pub fn store_notebook(tab: BrowserTab, kept: Notebook) { store_text(tab, json.encode(kept)) }

pub fn store_answers(tab: BrowserTab, given: Answers) {
  store_notebook(tab, Notebook { open: given })
}

pub fn saved_text(tab: BrowserTab) -> Text? { tab.stored(:local, storage_key) }

pub fn saved_notebook(tab: BrowserTab) -> Notebook {
  stored = saved_text(tab) else panic("nothing was saved")
  json.try_decode<Notebook>(stored) else panic("it can't be read")
}

pub fn saved_answers(tab: BrowserTab) -> Answers { saved_notebook(tab).open }

pub fn open_with(given: Answers) -> BrowserTab {
  tab = open_blank_tab()
  store_answers(tab, given)
  tab.visit("/")
  tab
}

// A washer whose sums can be done by hand. A new one is worth $5 a month and runs on $66 a year,
// and the old one has 84 months left and runs on $81.84. Over one year, taking it along:
//   replacing costs 720 + 66 − 660 = $126, and keeping costs 81.84 − 360 = −$278.16.
// So keeping saves $404.16. The bills are $185, $165, $150, $380, $310 and $580, and their chances
// are 22%, 14%, 12%, 16%, 20% and 16%.
pub fn open_worked_example() -> BrowserTab {
  tab = open_tab("/")
  tab.type(price_field, "720")
  tab.type("Electricity", "30")
  tab.type("You expect to stay", "1")
  tab.click("Take it along")
  tab
}

// The fresh washer, after the visit. Its stay costs $280.53 if it's mended and $693.83 if it's
// replaced, and the $89 fee is credited.
pub fn open_with_finding(fault: Str) -> BrowserTab {
  tab = open_tab("/")
  tab.click(after_visit)
  tab.type(finding_field, fault)
  tab
}

pub type Credit = with_credit | no_credit

// The same, with another repairer's price and a quote of $480. Accepting that costs $671.53 with
// the credit, and $760.53 with none.
pub fn open_with_prices(fault: Str, other_price: Str, credit: Credit) -> BrowserTab {
  tab = open_with_finding(fault)
  if credit == :no_credit { tab.click(credit_switch) }
  tab.type(quote_field, "480")
  tab.type(other_field, other_price)
  tab
}
