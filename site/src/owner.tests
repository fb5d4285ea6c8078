// Saving the answers, and opening them again.
import test_tabs { open_tab }
import ./steps {
  fee_field, finding_field, open_worked_example, other_field, price_field, store_text, text,
}

with test_tabs

test "the answers outlast a reload, and another tab follows them" {
  tab = open_worked_example()
  tab.reload()
  expect text(tab, "#limit") == "$493.16"

  other = open_tab("/")
  other.type(fee_field, "100")
  tab.type(price_field, "1440")
  expect tab.value(fee_field) == "100"
  expect text(tab, "#limit") == "$924.16" and text(other, "#limit") == "$924.16"
}

test "answers that were saved before there were findings still open" {
  tab = open_tab("/")
  older = `{"open":{"appliance":"washer","price":70000,"tried":0,"is_fee_paid":true,"quote":48000}}`
  store_text(tab, older)
  tab.reload()
  expect tab.value(finding_field) == ""
  expect text(tab, "#advice, #limit, .cost") == "Accept the quote | $502.30 | $671.53 | $693.83"
}

test "answers that were saved before there was another price open without one" {
  tab = open_tab("/")
  older = `{"open":{"appliance":"washer","price":70000,"is_fee_paid":true,"quote":48000,"finding":2,"part_price":6000}}`
  store_text(tab, older)
  tab.reload()
  expect tab.value(other_field) == ""
  expect text(tab, "#limit, .cost") == "$204.50 | $671.53 | $693.83 | $396.03"
}

test "saved answers that can't be read give a fresh page" {
  tab = open_worked_example()
  store_text(tab, each("\{", `{"open":{"appliance":"washer","price":1,"stay":0}}`))
  tab.reload()
  expect tab.value(price_field) == "700"
}
