import test_tabs { BoundingBox, BrowserTab, css, open_blank_tab, open_tab }
import ./steps { after_visit, before_visit, open_worked_example, price_field, saved_text, text }

with test_tabs

test "a price that can't be read stays to be corrected, and the page says which it's using" {
  set_time_limit(120s)
  tab = open_worked_example()
  tab.click(after_visit)  // This has no map to redraw, so it's quicker to test.
  typed = each("", "lots", "-5", "72,50", "100000")
  tab.type(price_field, typed)
  tab.focus("Age")
  expect tab.value(price_field) == typed
  expect text(tab, ".money small")
    == "Type an amount such as 89.50, up to $99,999.99. Still using $720."
  expect text(tab, "#limit") == "$493.16"

  tab.type(price_field, "$1440.")
  expect tab.value(price_field) == "$1440."
  expect text(tab, ".money small") == ""
  expect text(tab, "#limit") == "$913.16"
  tab.focus("Age")
  expect tab.value(price_field) == "1,440"
}

test "a mistyped price doesn't follow another tab to a different appliance" {
  tab = open_worked_example()
  tab.type(price_field, "oops")
  tab.focus("Age")

  other = open_tab("/")
  other.click("Fridge")
  other.type(price_field, "2000")
  tab.type(price_field, "oop")
  expect text(tab, ".money small").ends_with("Still using $2,000.")
}

fn open_on_phone() -> BrowserTab {
  tab = open_blank_tab()
  tab.add_touch_screen()
  tab.resize(390, 800)
  tab.visit("/")
  tab
}

const sliders: List<Text> = ["Age", "You expect to stay", "Electricity"]

test "a swipe up from a slider's track scrolls the page, and changes no answer" {
  set_time_limit(120s)
  tab = open_on_phone()
  for slider in sliders {
    x = tab.bounding_box(slider).width * 0.7
    tab.finger_down(slider, x, 8.0)
    top = tab.bounding_box(slider).y
    tab.finger_move(slider, x, -192.0)
    tab.finger_up()
    expect tab.bounding_box(slider).y < top - 100.0
    expect sliders.map(it => tab.value(it)) == ["6", "5", "18"]
  }

  tab.reload()
  expect sliders.map(it => tab.value(it)) == ["6", "5", "18"]
  expect text(tab, "#advice, #limit") == "Pay for a diagnosis | $502.30"
}

test "a finger drags a knob, and the answer follows before it's lifted" {
  set_time_limit(120s)
  tab = open_on_phone()
  width = tab.bounding_box("Age").width
  tab.finger_down("Age", width * 0.2, 8.0)
  tab.finger_move("Age", width * 0.5, 8.0)
  expect tab.attribute("Age", "aria-valuetext") == "15 years"
  tab.finger_up()
  tab.reload()
  expect tab.value("Age") == "15"
}

// The points that a finger passes, from where it lands. The last swipe sets off sideways.
const swipes: List<List<(F64, F64)>> = [
  [(0.0, -80.0)],
  [(30.0, 70.0)],
  [(-9.0, 0.0), (-9.0, -80.0), (30.0, -90.0)],
]

// Where each match is on the page, however far that's scrolled.
fn places(tab: BrowserTab, selector: Str) -> List<BoundingBox> {
  top = tab.bounding_box(css("html")).y
  tab.bounding_boxes(css(selector)).map(box => BoundingBox { ..box, y: box.y - top })
}

// The page moves, and nothing is saved or shown differently, even while the finger is down.
fn expect_only_to_scroll(tab: BrowserTab, place: BoundingBox, along: F64, swipe: [(F64, F64)]) {
  page = css("html")
  (x, y) = (place.x + place.width * along, place.y + place.height / 2.0)
  (saved, shown) = (saved_text(tab), tab.screen())

  // This brings the place into sight, and leaves some of the page below to scroll to.
  whole = tab.bounding_box(page)
  tab.scroll_by(page, 0.0, whole.y + min(y - 400.0, whole.height - 810.0))
  top = tab.bounding_box(page).y

  tab.finger_down(page, x, y)
  expect saved_text(tab) == saved
  for (across, down) in swipe { tab.finger_move(page, x + across, y + down) }
  tab.finger_up()
  expect tab.bounding_box(page).y != top
  expect saved_text(tab) == saved and tab.screen() == shown
}

test "no swipe that scrolls changes anything, wherever on a slider it starts" {
  set_time_limit(120s)
  tab = open_on_phone()
  swipe = each(swipes)
  for place in places(tab, "[type=range]") {
    // The two in the middle are on an answer's knob, but off its center.
    for along in [0.02, 0.2, 0.25, 0.7] { expect_only_to_scroll(tab, place, along, swipe) }
  }
}

test "nor does one that starts on any other control, before the visit or after it" {
  set_time_limit(120s)
  tab = open_on_phone()
  (stage, area) = each((before_visit, "aside"), (before_visit, "main"), (after_visit, "main"))
  tab.click(stage)

  // One button stands for its row of radio buttons.
  for place in places(tab, "{area} :is(input, select, button, .plot):not(.options label + * *)") {
    expect_only_to_scroll(tab, place, 0.7, swipes[0])
  }
}

test "a tap on a slider's track changes nothing, and the mouse and the keys still work after it" {
  set_time_limit(120s)
  tab = open_on_phone()
  tab.tap("Age")
  expect tab.value("Age") == "6"
  tab.press_in("Age", "right")
  expect tab.attribute("Age", "aria-valuetext") == "7 years"

  tab.finger_down("Age", 200.0, 8.0)
  tab.finger_move("Age", 200.0, -80.0)
  tab.finger_up()
  tab.click("Age")
  expect tab.attribute("Age", "aria-valuetext") == "15 years"
}

test "a drag that the browser takes over is taken back" {
  set_time_limit(120s)
  tab = open_on_phone()
  tab.finger_down("Age", 70.0, 8.0)
  tab.finger_move("Age", 200.0, 8.0)
  expect tab.value("Age") != "6"
  tab.cancel_touch()
  expect tab.value("Age") == "6"
  tab.press_in("Age", "right")
  expect tab.value("Age") == "7"
}
