import test_tabs { css, open_tab }
import ./steps { open_worked_example, text }

with test_tabs

test "on a phone nothing is cut off, and the verdict stays in sight" {
  tab = open_worked_example()
  tab.resize(375, 700)
  expect text(tab, ".verdict-bar strong") == "Pay for a diagnosis | $493.16"
  for appliance in ["Dryer", "Dishwasher", "Fridge", "Washer"] {
    tab.click(appliance)
    expect not tab.overflows_horizontally(css("html"))
    expect not tab.overflows_horizontally(css(".odds"))
  }
}
