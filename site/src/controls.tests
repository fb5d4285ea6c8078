import test_tabs
import ./steps { open_worked_example, text }

with test_tabs

test "a price that can't be read stays to be corrected, and the page says which it's using" {
  set_time_limit(120s)
  tab = open_worked_example()
  tab.click("I've paid for a diagnosis")  // This has no map to redraw, so it's quicker to test.
  typed = each("", "lots", "-5", "72,50", "100000")
  tab.type("A new one, installed", typed)
  tab.focus("Age")
  expect tab.value("A new one, installed") == typed
  expect text(tab, ".money small")
    == "Type an amount such as 89.50, up to $99,999.99. Still using $720."
  expect text(tab, "#limit") == "$493.16"

  tab.type("A new one, installed", "$1440.")
  expect tab.value("A new one, installed") == "$1440."
  expect text(tab, ".money small") == ""
  expect text(tab, "#limit") == "$913.16"
  tab.focus("Age")
  expect tab.value("A new one, installed") == "1,440"
}
