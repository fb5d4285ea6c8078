import test_tabs { BrowserTab, css, open_tab }
import ./steps {
  after_visit, before_visit, credit_switch, fee_field, finding_field, fitted_button, no_finding,
  open_with_finding, open_with_prices, open_worked_example, other_field, part_field, quote_field,
  text, tried_field,
}

with test_tabs

fn open_worked_example_after_visit() -> BrowserTab {
  tab = open_worked_example()
  tab.click(after_visit)
  tab
}

test "a quote at the limit is accepted, and one cent more isn't" {
  tab = open_worked_example_after_visit()
  tab.type(quote_field, "493.16")
  expect text(tab, "#advice, .best h3") == "Accept the quote | Accept the quote"
  expect text(tab, "#gap") == "That's exactly your limit. A tie goes to the repair."
  expect text(tab, ".cost") == "$126.00 | $126.00"

  tab.type(quote_field, "493.17")
  expect text(tab, "#advice, .best h3") == "Replace it now | Replace it now"
  expect text(tab, "#gap") == "That's $0.01 over your limit."
  expect text(tab, ".cost") == "$126.01 | $126.00"
}

test "the limit that's shown before the visit is the one that holds after it" {
  tab = open_tab("/")
  tab.type("Age", each("1", "9"))
  tab.click(each("Leave it", "Parts only", credit_switch))
  written = text(tab, "#limit")
  limit = money.parse(written) else panic("these all have a limit")
  tab.click(after_visit)
  tab.type(quote_field, written)
  expect text(tab, "#advice") == "Accept the quote"
  tab.type(quote_field, money.exact(limit + 1))
  expect text(tab, "#advice") == "Replace it now"
}

test "a limit above the highest price can still be typed as a quote" {
  tab = open_worked_example_after_visit()
  tab.type(fee_field, "99,999.99")
  expect text(tab, "#limit") == "$100,404.15"
  tab.type(quote_field, "$100,404.15")
  expect text(tab, "#advice") == "Accept the quote"
  tab.type(quote_field, "$100,404.16")
  expect text(tab, "#advice") == "Replace it now"
}

test "a paid fee counts only while it's credited" {
  tab = open_worked_example_after_visit()
  tab.type(quote_field, "450")
  expect text(tab, "#gap") == "That's $43.16 under your limit."
  expect text(tab, ".best p") == "That's $361.00 still to pay, and −$278.16 for the years after."

  tab.click(credit_switch)
  for fee in ["0", "89", "900"] {
    tab.type(fee_field, fee)
    expect text(tab, "#advice, .cost") == "Replace it now | $171.84 | $126.00"
  }

  expect text(tab, "#sunk")
    == "The $900 you paid is gone whatever you do, so it's no reason to repair."
}

test "a quote that's erased or mistyped leaves no advice behind" {
  tab = open_worked_example_after_visit()
  tab.type(quote_field, "200")
  expect text(tab, "#advice") == "Accept the quote"
  typed = each("", "20o0")
  tab.type(quote_field, typed)
  expect text(tab, "#advice, #gap, .cost") == "That depends on the quote"
  expect text(tab, ".money small").is_empty() == typed.is_empty()
}

test "a quote with a point between its thousands isn't taken for a dollar or two" {
  tab = open_worked_example_after_visit()
  tab.type(quote_field, "1.400")
  expect text(tab, "#advice") == "That depends on the quote"
  expect text(tab, ".money small") == "Type an amount such as 89.50, up to $9,999,999.99."
}

test "no quote is needed if even a free repair isn't worth it" {
  tab = open_worked_example_after_visit()
  tab.type("Age", "30")
  expect text(tab, "#advice") == "Replace it now"
  tab.type(quote_field, "0")
  expect text(tab, "#advice, #limit") == "Replace it now | None"
}

test "putting off a purchase gains nothing if the new machine will be left behind" {
  tab = open_tab("/")
  tab.type("Age", "11")  // It has 51 months left at most, and the stay is 60.
  expect text(tab, "#limit") != "None"
  tab.click("Leave it")
  expect text(tab, "#limit") == "None"
}

test "a long stay doesn't scrap a sound machine" {
  tab = open_tab("/")
  tab.click(after_visit)
  tab.type("You expect to stay", "13")
  tab.click("Leave it")

  // One is as good as a new one, which costs $700. The other has seven years left.
  (age, quoted) = each(("0", "500"), ("6", "0"))
  tab.type("Age", age)
  tab.type(quote_field, quoted)
  expect text(tab, "#advice") == "Accept the quote"
}

test "the verdict says how far the quote is from the usual bill of what was found" {
  tab = open_with_finding("Drive belt")
  expect text(tab, "#usual") == ""
  tab.type(quote_field, "480")
  expect text(tab, "#usual")
    == "The quote is $330.00 over the usual bill for the drive belt, which is $150."
  tab.type(finding_field, "Drum bearings")
  expect text(tab, "#usual")
    == "The quote is $100.00 under the usual bill for the drum bearings, which is $580."

  tab.click("Parts only")
  tab.type(quote_field, "420")
  expect text(tab, "#usual")
    == "The quote is just the usual bill for the drum bearings, which is $420 under your warranty."
  tab.type(finding_field, no_finding)
  expect text(tab, "#usual") == ""
}

test "an easy fault that's named gives a third card, and lowers the limit at once" {
  tab = open_with_finding("Drive belt")
  expect text(tab, "#advice, #limit, .cost") == "That depends on the quote | $159.00"

  tab.type(quote_field, "480")
  expect text(tab, ".path h3") == "Accept the quote | Replace it now | Fit the drive belt yourself"
  expect text(tab, ".cost") == "$671.53 | $693.83 | $350.53"
  expect text(tab, "#advice, .best h3")
    == "Fit the drive belt yourself | Fit the drive belt yourself"
  expect text(tab, ".best .steps")
    == "Fit the $25 part yourself. If that fails, pay the usual $150 bill, with no warranty or credit."
  expect text(tab, ".best li") == "70.0% you fix it $305.53 | 30.0% it's repaired $455.53"

  tab.type(quote_field, "159.00")
  expect text(tab, "#advice") == "Accept the quote"
  tab.type(quote_field, "159.01")
  expect text(tab, "#advice") == "Fit the drive belt yourself"
}

test "an older washer is replaced if the belt doesn't help, whatever the fee was" {
  tab = open_with_finding("Drive belt")
  tab.type("Age", "10")
  tab.click(credit_switch)
  tab.type(quote_field, "150")
  for fee in ["89", "300"] {
    tab.type(fee_field, fee)
    expect text(tab, "#advice, #limit") == "Fit the drive belt yourself | $59.04"
    expect text(tab, ".cost") == "$730.38 | $693.83 | $639.42"
    expect text(tab, ".best .steps").ends_with("If that fails, replace the machine.")
    expect text(tab, ".best li") == "70.0% you fix it $605.38 | 30.0% it's replaced $718.83"
  }

  tab.type("Age", "12")
  expect text(tab, "#advice, #limit, .tone-part .cost") == "Replace it now | $20.31 | $704.61"
}

test "there's no third card unless it's an easy part that she would fit, and hasn't tried" {
  (found, skill, tried) = each(
    ("Motor", "With a video", "None yet"),
    (no_finding, "With a video", "None yet"),
    ("Drive belt", "Rather not", "None yet"),
    ("Drive belt", "With a video", "Drive belt"),
  )
  tab = open_with_finding(no_finding)
  tab.click(skill)
  tab.type(tried_field, tried)
  tab.type(finding_field, found)
  tab.type(quote_field, "480")
  expect text(tab, "#advice, #limit, .cost") == "Accept the quote | $502.30 | $671.53 | $693.83"
}

test "having tried another part is no bar to fitting the one that was found" {
  tab = open_with_finding("Drive belt")
  tab.type(tried_field, "Drain pump")
  tab.type(quote_field, "480")
  expect text(tab, "#limit, .cost") == "$159.00 | $671.53 | $693.83 | $350.53"
}

test "the part's real price sets the cost of fitting, until the finding changes" {
  tab = open_with_finding("Drive belt")
  expect tab.value(part_field) == "25"
  tab.type(quote_field, "600")
  for (price, stated) in [
    ("60", "Fit the drive belt yourself | $204.50 | $396.03"),
    ("289.30", "Fit the drive belt yourself | $502.29 | $693.82"),
    ("289.31", "Replace it now | $502.30 | $693.83"),
  ] {
    tab.type(part_field, price)
    expect text(tab, "#advice, #limit, .tone-part .cost") == stated
  }

  tab.type(finding_field, "Drain pump")
  expect tab.value(part_field) == "55"
  expect text(tab, "#limit, .tone-part .cost") == "$199.50 | $391.03"
  tab.type(finding_field, "Drive belt")
  expect tab.value(part_field) == "25"
}

test "a dearer part raises the bill after a failed fitting, and a cheaper one doesn't lower it" {
  tab = open_with_finding("Drain pump")
  tab.type(quote_field, "480")
  terms = "with no warranty or credit."
  for (price, stated, fallback) in [
    ("300", "Accept the quote | $502.30 | $704.52", "replace the machine."),
    ("283.31", "Accept the quote | $496.30 | $687.83", "replace the machine."),
    ("283.30", "Accept the quote | $496.29 | $687.82", "pay a bill of $413.30, {terms}"),
    ("100", "Fit the drain pump yourself | $258.00 | $449.53", "pay a bill of $230, {terms}"),
    ("55", "Fit the drain pump yourself | $199.50 | $391.03", "pay the usual $185 bill, {terms}"),
    ("40", "Fit the drain pump yourself | $184.50 | $376.03", "pay the usual $185 bill, {terms}"),
  ] {
    tab.type(part_field, price)
    expect text(tab, "#advice, #limit, .tone-part .cost") == stated
    expect text(tab, ".tone-part .steps")
      == "Fit the ${price} part yourself. If that fails, {fallback}"
    expect text(tab, ".tone-repair .cost") == "$671.53"

    // The usual bill is still the table's.
    expect text(tab, "#usual")
      == "The quote is $295.00 over the usual bill for the drain pump, which is $185."
    expect text(tab, ".odds tbody tr:first-child > :nth-child(3)") == "$185"
  }
}

test "a part's price that can't be read isn't used, and goes with its finding" {
  tab = open_with_finding("Drive belt")
  tab.type(part_field, "60")
  tab.reload()
  tab.type(part_field, each("6o", "", "100,000"))
  expect text(tab, "#limit") == "$204.50"
  expect text(tab, ".money small")
    == "Type an amount such as 89.50, up to $99,999.99. Still using $60."

  tab.type(finding_field, "Door lock")
  expect tab.value(part_field) == "45" and text(tab, ".money small") == ""
  tab.type(finding_field, "Motor")
  expect not tab.is_visible(part_field)
}

test "a fitting that didn't help clears the quote and the credit, and can be undone" {
  tab = open_with_finding("Drive belt")
  tab.type(quote_field, "480")
  tab.click(fitted_button)
  expect tab.value(finding_field) == "2" and tab.value(tried_field) == "2"
  expect tab.value(quote_field) == "" and not tab.is_checked(credit_switch)
  expect text(tab, "#advice, #limit, .cost") == "That depends on the quote | $413.30"
  expect tab.is_focused(css("[role=tabpanel]"))

  tab.click("Undo")
  expect tab.value(quote_field) == "480" and tab.is_checked(credit_switch)
  expect text(tab, "#limit, .cost") == "$159.00 | $671.53 | $693.83 | $350.53"
  expect not tab.is_visible("Undo")
}

test "undoing a failed fitting doesn't lose a quote that another tab has typed since" {
  tab = open_with_finding("Drive belt")
  tab.type(tried_field, "Drain pump")
  tab.type(quote_field, "480")
  tab.click(fitted_button)
  open_tab("/").type(quote_field, "200")
  tab.click("Undo")
  expect tab.value(quote_field) == "480" and tab.value(tried_field) == "0"
  tab.click("Undo")
  expect tab.value(quote_field) == "200" and tab.value(tried_field) == "2"
}

test "while a warranty runs, both cards for a part say that fitting voids it" {
  tab = open_with_finding("Drive belt")
  tab.type(quote_field, "125")
  expect text(tab, ".voids") == ""
  tab.click("Parts only")
  tab.click("I'm handy")
  expect text(tab, "#advice, #limit") == "Accept the quote | $129.00"
  expect text(tab, ".cost") == "$316.53 | $693.83 | $320.53"
  expect text(tab, "#usual").starts_with("The quote is just the usual bill")
  expect text(tab, ".path.tone-part .voids") == "Fitting it yourself voids the warranty."

  tab.click(before_visit)
  expect text(tab, ".path.tone-part .voids") == "Fitting it yourself voids the warranty."
  expect tab.count(css(".voids")) == 1

  // An earlier part has voided it already.
  tab.click(after_visit)
  tab.type(tried_field, "Drain pump")
  expect tab.count(css(".path")) == 3 and text(tab, ".voids") == ""
}

test "another repairer's price adds a last card, unless it's empty or can't be read" {
  tab = open_with_prices("Motor", "350", :no_credit)
  expect text(tab, ".path h3") == "Accept the quote | Replace it now | Use the other repairer"
  expect text(tab, "#advice, #limit, .cost")
    == "Use the other repairer | $350.00 | $760.53 | $693.83 | $630.53"
  expect text(tab, ".best p") == "That's $350.00 to pay, and $280.53 for the years after."

  typed = each("", "abc")
  tab.type(other_field, typed)
  expect text(tab, "#advice, #limit, .cost") == "Replace it now | $413.30 | $760.53 | $693.83"
  expect text(tab, ".money small").is_empty() == typed.is_empty()
}

test "the other repairer's price is the limit, even without a quote or a named fault" {
  tab = open_with_prices(each("Motor", no_finding), "350", :no_credit)
  tab.type(quote_field, "350.00")
  expect text(tab, "#advice") == "Accept the quote"
  expect text(tab, "#gap") == "That's exactly your limit. A tie goes to the quote."
  tab.type(quote_field, "350.01")
  expect text(tab, "#advice") == "Use the other repairer"
  tab.type(quote_field, "")
  expect text(tab, "#advice, #limit, .cost") == "That depends on the quote | $350.00"
}

test "the other repairer wins a tie with replacing, but can't save a worn-out machine" {
  tab = open_with_prices("Motor", "413.30", :no_credit)
  expect text(tab, "#advice, #limit, .cost")
    == "Use the other repairer | $413.30 | $760.53 | $693.83 | $693.83"
  tab.type(other_field, "413.31")
  expect text(tab, "#advice, #limit") == "Replace it now | $413.30"

  tab.type("Age", "20")
  tab.type(other_field, "0")
  expect text(tab, "#advice, #limit, .tone-elsewhere .cost") == "Replace it now | None | $696.35"
}

test "the other repairer wins a tie with fitting, whose own cost stays as it is" {
  tab = open_with_prices("Drive belt", "120", :no_credit)
  expect text(tab, ".path h3")
    == "Accept the quote | Replace it now | Fit the drive belt yourself | Use the other repairer"
  for (price, stated, cost) in [
    ("120", "Fit the drive belt yourself | $70.00", "$400.53"),
    ("70", "Use the other repairer | $70.00", "$350.53"),
    ("60", "Use the other repairer | $60.00", "$340.53"),
  ] {
    tab.type(other_field, price)
    expect text(tab, "#advice, #limit") == stated
    expect text(tab, ".cost") == "$760.53 | $693.83 | $350.53 | {cost}"
  }
}

test "the other repairer doesn't credit the fee, and its card says so" {
  tab = open_with_prices("Motor", "350", :no_credit)
  tab.click(credit_switch)
  expect text(tab, "#advice, #limit, .cost")
    == "Use the other repairer | $439.00 | $671.53 | $693.83 | $630.53"
  expect text(tab, ".best p").ends_with("after. The $89 credit doesn't come off this bill.")
  tab.type(quote_field, "439")
  expect text(tab, "#advice") == "Accept the quote"
}

test "the other price outlasts a reload, and changes nothing while nobody has looked" {
  tab = open_with_prices("Motor", "350", :no_credit)
  tab.reload()
  expect tab.value(other_field) == "350"
  tab.click(before_visit)
  expect text(tab, "#limit, .cost") == "$413.30 | $693.83 | $618.92 | $604.40"
  with_price = text(tab, "main")

  tab.click(after_visit)
  expect text(tab, "#limit") == "$350.00"
  tab.type(other_field, "")
  tab.click(before_visit)
  expect text(tab, "main") == with_price
}

test "the other price goes with a failed fitting or a new finding, and Undo brings it back" {
  tab = open_with_prices("Drive belt", "60", :no_credit)
  tab.click(fitted_button)
  expect tab.value(quote_field) == "" and tab.value(other_field) == ""
  expect text(tab, "#limit") == "$413.30"
  expect tab.is_visible(
    "The drive belt now counts as tried. The quote and the other repairer's price were cleared."
  )

  tab.click("Undo")
  expect tab.value(quote_field) == "480" and tab.value(other_field) == "60"

  tab.type(finding_field, "Drain pump")
  expect tab.value(quote_field) == "480" and tab.value(other_field) == ""
  expect text(tab, "#advice, #limit, .best .cost")
    == "Fit the drain pump yourself | $110.50 | $391.03"
}

test "another price that can't be read goes with its finding too" {
  tab = open_with_prices("Motor", "35o", :no_credit)
  expect text(tab, ".money small") == "Type an amount such as 89.50, up to $9,999,999.99."
  tab.type(finding_field, each("Drain pump", no_finding))
  expect tab.value(other_field) == "" and text(tab, ".money small") == ""
}

test "four cards go two by two, or one below another on a phone, and nothing is cut off" {
  set_time_limit(120s)
  tab = open_with_prices("Drive belt", "60", :no_credit)
  tab.type(quote_field, "9,999,999.99")
  for (width, rows) in [(320, 4), (375, 4), (650, 2), (1000, 2), (1024, 2), (1280, 2), (1920, 2)] {
    tab.resize(width, 800)
    cards = [1, 2, 3, 4].map(place => css(".path:nth-child({place})"))
    tops = cards.map(card => tab.bounding_box(card).y)
    expect tops.all(top => tops.count(other => other == top) == 4 / rows)
    expect cards.all(card => not tab.overflows_horizontally(card))
    expect not tab.overflows_horizontally(css("html"))
    expect not tab.overflows_horizontally(css(".odds"))
    expect not tab.overflows_horizontally(css(".odds tbody tr:first-child > :last-child"))
  }
}

// A handy owner's fridge, with a part that's dearer than the table's and two prices for the job.
fn open_fridge_with_gasket() -> BrowserTab {
  tab = open_tab("/")
  tab.click("Fridge")
  tab.click("I'm handy")
  tab.click(after_visit)
  tab.type(finding_field, "Door gasket")
  tab.type(part_field, "120")
  tab.type(quote_field, "300")
  tab.type(other_field, "200")
  tab
}

test "fitting a dear part can beat both repairers" {
  tab = open_fridge_with_gasket()
  expect text(tab, ".cost") == "$609.39 | $1,382.00 | $541.89 | $598.39"
  expect text(tab, "#advice, #limit") == "Fit the door gasket yourself | $232.50"
  expect text(tab, ".best .steps")
    == "Fit the $120 part yourself. If that fails, pay a bill of $235, with no warranty or credit."
  expect text(tab, ".path.tone-replace p")
    == "That's a $1,400 machine and the years after, less what you get back."
  expect text(tab, "#sunk")
    == "The $89 you paid counts only because it comes off the bill, so give the quote before it does."
}

test "taking back a tried part brings back its price, but not the quotes or the credit" {
  tab = open_fridge_with_gasket()
  tab.click(fitted_button)
  expect not tab.is_visible(part_field) and text(tab, "#limit") == "$983.61"

  tab.type(tried_field, "None yet")
  expect [part_field, quote_field, other_field].map(it => tab.value(it)) == ["120", "", ""]
  expect not tab.is_checked(credit_switch) and text(tab, "#limit") == "$143.50"
}
