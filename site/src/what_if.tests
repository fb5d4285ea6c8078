import test_tabs { css, open_tab }
import ./steps { open_worked_example, price_field, reply, text }

with test_tabs

test "a square leads to the advice that its color promises" {
  tab = open_tab("/")
  reply(tab, "Is water left in the drum?", "Yes")
  (age, stay, tone, title) =
    each((3, 12, "tone-part", "Try a new drain pump"), (25, 2, "tone-replace", "Replace it now"))
  tab.click(css("rect.{tone}[x=\"{age}\"][y=\"{20 - stay}\"]"))
  expect tab.value("Age") == "{age}" and tab.value("You expect to stay") == "{stay}"
  expect text(tab, "#advice") == title
}

test "the owner's row is the advice that each age gets" {
  tab = open_tab("/")
  tab.click("Leave it")  // The stay then matters most, so a neighboring row would differ.
  for age in 0..=30 {
    tab.type("Age", "{age}")
    for tone in ["tone-replace", "tone-part", "tone-repair"] {
      expect tab.count(css("rect.{tone}[x=\"{age}\"][y=\"15\"]"))
        == tab.count(css(".verdict.{tone}"))
    }
  }
}

test "the legend says at what age the advice turns" {
  tab = open_worked_example()
  tab.click("Rather not")
  tab.click("Parts and labor")

  // A repair then costs just the $89 fee. Keeping saves $88.32 at 12, and $140.96 at 11.
  expect text(tab, ".what-if li")
    == "Pay for a diagnosis at ages 0 to 11 | Replace it now from age 12"
}

test "the dot is on the owner's own square" {
  tab = open_tab("/")
  tab.type("Age", "15")
  style = tab.attribute(css(".you"), "style") else ""
  expect style.contains("left: 50%") and style.contains("top: 77.5%")
}

test "a free machine is the best bet at any age" {
  tab = open_tab("/")
  tab.type(price_field, "0")
  expect text(tab, "#limit, .path.tone-replace .cost") == "None | $198.00"
  expect text(tab, ".what-if li") == "Replace it now at any age"
}
