import test_tabs { css, open_tab }
import ./steps { open_worked_example, text }

with test_tabs

test "the lines rise with the years, and end at each path's expected cost" {
  tab = open_worked_example()
  expect text(tab, ".timeline .y-label") == "$0 | $200 | $400 | $600 | $800"
  expect text(tab, ".timeline .x-label") == "Now | 1y | Move"

  // These are $720, $786 and $126, down from $800.
  expect tab.attribute(css(".tone-replace .years"), "points") == "0.00,10.00 50.00,1.75"
  expect tab.attribute(css(".tone-replace .moving"), "points") == "50.00,1.75 100.00,84.25"
  expect text(tab, ".timeline .legend strong") == "$126.00 | $17.75 | $5.35"
}

test "pointing at the chart reads off that year" {
  tab = open_worked_example()
  tab.point_at(css(".timeline .plot"), 5.0, 50.0)
  expect text(tab, ".timeline p") == "Expected spending right away"
  expect text(tab, ".timeline .legend strong") == "$720.00 | $346.44 | $334.04"
}

test "a year can be read off with the keyboard" {
  tab = open_worked_example()
  tab.focus("I tried it, and it didn't help")  // This is the last control before the chart.
  tab.press("tab")
  tab.press("home")
  expect text(tab, ".timeline p") == "Expected spending right away"
  expect text(tab, ".timeline .legend strong") == "$720.00 | $346.44 | $334.04"
}

test "whatever pointing at a picture reveals, the keyboard can reach" {
  set_time_limit(120s)
  tab = open_worked_example()
  stay = each(1, 7, 20)
  tab.type("You expect to stay", "{stay}")

  var by_keys = Set<Text>()
  tab.focus("I tried it, and it didn't help")
  tab.press("tab")
  for _ in 0..stay + 2 {
    by_keys.add(text(tab, "main"))
    tab.press("left")
  }

  var by_pointer = Set<Text>()
  for (picture, step) in [(".blueprint", 32), (".what-if .plot", 32), (".timeline .plot", 2)] {
    box = tab.bounding_box(css(picture))
    for percent in 1..100 by step {
      tab.point_at(css(picture), box.width * F64(percent) / 100.0, box.height / 2.0)
      by_pointer.add(text(tab, "main"))
    }
  }

  expect by_pointer.size == stay + 2 and by_keys.size == stay + 2
  expect by_keys == by_pointer
}

test "the slider stays at the move, or at its year, when the stay changes" {
  tab = open_worked_example()
  tab.type("You expect to stay", "9")
  expect tab.value("Read the chart at") == "10"

  tab.type("Read the chart at", "4")
  tab.type("You expect to stay", "12")
  expect text(tab, ".timeline .slider strong, .timeline p")
    == "4 years | Expected spending after 4 years"
  tab.type("You expect to stay", "2")
  expect text(tab, ".timeline .slider strong") == "The move"
}

test "the longest stay has every third year marked" {
  tab = open_tab("/")
  tab.type("You expect to stay", "20")
  expect text(tab, "#limit") == "$449.92"
  expect text(tab, ".timeline .x-label") == "Now | 3y | 6y | 9y | 12y | 15y | Move"
  expect text(tab, ".timeline p") == "Expected cost in the end, after what you get back"
}
