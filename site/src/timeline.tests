import test_tabs { css }
import ./steps { open_worked_example, text }

with test_tabs

test "the lines rise with the years, and end at each path's expected cost" {
  tab = open_worked_example()
  expect text(tab, ".timeline .y-label") == "$0 | $200 | $400 | $600 | $800"
  expect text(tab, ".timeline .x-label") == "Now | 1y | Move"

  // These are $720, $786 and $126, down from $800.
  expect tab.attribute(css(".tone-replace .years"), "points") == "0.00,10.00 50.00,1.75"
  expect tab.attribute(css(".tone-replace .moving"), "points") == "50.00,1.75 100.00,84.25"
  expect text(tab, ".timeline .legend strong") == "$126.00 | $17.75 | $5.35"
}

test "pointing at the chart reads off that year" {
  tab = open_worked_example()
  tab.point_at(css(".timeline .plot"), 5.0, 50.0)
  expect text(tab, ".timeline p") == "Expected spending right away"
  expect text(tab, ".timeline .legend strong") == "$720.00 | $346.44 | $334.04"
}

test "a year can be read off with the keyboard" {
  tab = open_worked_example()
  tab.focus("I tried it, and it didn't help")  // This is the last control before the chart.
  tab.press("tab")
  tab.press("home")
  expect text(tab, ".timeline p") == "Expected spending right away"
  expect text(tab, ".timeline .legend strong") == "$720.00 | $346.44 | $334.04"
}
