// README.md's example, step by step. If a figure changes here, change it there too.
import test_tabs { open_tab }
import ./steps { after_visit, finding_field, other_field, quote_field, reply, text }

with test_tabs

test "the README's washer goes from the first question to the reply to a quote" {
  tab = open_tab("/")
  reply(tab, "Is water left in the drum?", "No")
  reply(tab, "Does the drum stay still?", "Yes")
  reply(tab, "Are the lights dead or flashing?", "Yes")
  tab.type("Age", "5")
  expect text(tab, ".odds tbody tr:first-child :is(.fault, .chance)") == "Control board | 41.1%"

  expect text(tab, ".path h3") == "Replace it now | Try a new door lock | Pay for a diagnosis"
  expect text(tab, ".cost") == "$693.83 | $520.67 | $504.43"
  expect text(tab, "#advice, #limit") == "Pay for a diagnosis | $565.25"
  expect text(tab, "#worth").ends_with("any fee up to $258.17.")

  tab.click(after_visit)
  tab.type(finding_field, "Control board")
  tab.type(quote_field, "420")
  expect text(tab, "#advice, .cost") == "Accept the quote | $548.58 | $693.83"
  expect text(tab, "#gap") == "That's $145.25 under your limit."

  tab.type(other_field, "300")
  expect text(tab, "#advice, #limit, .best .cost") == "Use the other repairer | $389.00 | $517.58"
}
