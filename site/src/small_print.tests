import test_tabs { open_tab }
import ./steps { text }

with test_tabs

test "the made-up table can be read, and closed again" {
  tab = open_tab("/")
  tab.click("See the table and the assumptions")
  expect text(tab, "dialog th")
    .ends_with("Won't drain | Won't turn | Noisy | Door | Lights | Smell")
  expect text(tab, "dialog tbody tr:first-child > *")
    == "Drain pump | blockage | 22 | 55 | 130 | 90% | 30% | 50% | 40% | 30% | 10%"
  tab.press("escape")
  expect text(tab, "dialog") == ""
}
