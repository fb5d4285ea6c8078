// Nothing is cut off, at any width. These need Chromium.
import test_tabs { css, open_tab }
import ./steps { open_with_prices, open_worked_example, price_field, quote_field, text }

with test_tabs

test "on a phone nothing is cut off, and the verdict stays in sight" {
  tab = open_worked_example()
  tab.resize(375, 700)
  expect text(tab, ".verdict-bar strong") == "Pay for a diagnosis | $493.16"
  for appliance in ["Dryer", "Dishwasher", "Fridge", "Washer"] {
    tab.click(appliance)
    for skill in ["With a video", "I'm handy"] {
      tab.click(skill)
      expect not tab.overflows_horizontally(css("html"))
      expect not tab.overflows_horizontally(css(".odds"))
    }
  }
}

test "no column is cut off at the widths where the table and the drawing share a row" {
  tab = open_worked_example()
  tab.click(each("With a video", "I'm handy"))
  for width in [560, 780, 820, 900, 1024, 1180, 1260, 1280, 1340] {
    tab.resize(width, 800)
    expect not tab.overflows_horizontally(css(".odds"))
  }
}

test "no figure or reply is cut short, even on a small phone" {
  set_time_limit(120s)
  tab = open_tab("/")
  tab.click("Dryer")
  tab.click("I'm handy")
  tab.type(price_field, "9,999")
  expect text(tab, ".odds tbody tr:nth-child(2) .toned") == "Fit it yourself"
  for width in [320, 375, 650, 1280] {
    tab.resize(width, 800)
    expect not tab.overflows_horizontally(css(".odds"))
    for row in 1..=2 {
      for place in 1..=5 {
        expect not tab.overflows_horizontally(
          css(".odds tbody tr:nth-child({row}) > :nth-child({place})")
        )
      }
    }
  }
}

test "four cards go two by two, or one below another on a phone, and nothing is cut off" {
  set_time_limit(120s)
  tab = open_with_prices("Drive belt", "60", :no_credit)
  tab.type(quote_field, "9,999,999.99")
  for (width, rows) in [(320, 4), (375, 4), (650, 2), (1000, 2), (1024, 2), (1280, 2), (1920, 2)] {
    tab.resize(width, 800)
    cards = [1, 2, 3, 4].map(place => css(".path:nth-child({place})"))
    tops = cards.map(card => tab.bounding_box(card).y)
    expect tops.all(top => tops.count(other => other == top) == 4 / rows)
    expect cards.all(card => not tab.overflows_horizontally(card))
    expect not tab.overflows_horizontally(css("html"))
    expect not tab.overflows_horizontally(css(".odds"))
    expect not tab.overflows_horizontally(css(".odds tbody tr:first-child > :last-child"))
  }
}
