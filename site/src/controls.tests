import test_tabs
import ./steps { open_worked_example, text }

with test_tabs

test "a price that can't be read stays to be corrected, and the page says which it's using" {
  set_time_limit(120s)
  tab = open_worked_example()
  tab.click("I've paid for a diagnosis")  // This has no map to redraw, so it's quicker to test.
  typed = each("", "lots", "-5", "72,50", "100000")
  tab.type("A new one, installed", typed)
  tab.focus("Age")
  expect tab.value("A new one, installed") == typed
  expect text(tab, ".money small")
    == "Type an amount such as 89.50, up to $99,999.99. Still using $720."
  expect text(tab, "#limit") == "$493.16"

  tab.type("A new one, installed", "$1440.")
  expect tab.value("A new one, installed") == "$1440."
  expect text(tab, ".money small") == ""
  expect text(tab, "#limit") == "$913.16"
  tab.focus("Age")
  expect tab.value("A new one, installed") == "1,440"
}

test "a mistyped price doesn't follow another tab to a different appliance" {
  tab = open_worked_example()
  tab.type("A new one, installed", "oops")
  tab.focus("Age")

  other = test_tabs.open_tab("/")
  other.click("Fridge")
  other.type("A new one, installed", "2000")
  tab.type("A new one, installed", "oop")
  expect text(tab, ".money small").ends_with("Still using $2,000.")
}
