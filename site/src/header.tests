import test_tabs { css, open_tab }
import ./steps { open_worked_example, price_field, reply, text }

with test_tabs

test "each appliance has its own symptoms, faults and price" {
  tab = open_tab("/")
  (appliance, question, likeliest, price) = each(
    ("Dryer", "Do the clothes stay cold?", "Heating element", "750"),
    ("Dishwasher", "Is there water on the floor?", "Door seal", "700"),
    ("Fridge", "Is the display dead or flashing?", "Control board", "1,400"),
  )
  tab.click(appliance)
  reply(tab, question, "Yes")
  expect tab.texts(css(".odds .fault"))[0] == likeliest
  expect tab.value(price_field) == price
}

test "looking at another appliance keeps the answers, but not a mistyped amount" {
  tab = open_worked_example()
  tab.type(price_field, "oops")
  tab.click("Fridge")
  expect tab.value(price_field) == "1,400"
  tab.click("Washer")
  tab.click("Washer")
  expect tab.value(price_field) == "720"
  expect text(tab, "#limit") == "$493.16"
}
