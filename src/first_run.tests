// README.md's example, press for press, from an empty server. Change the two together.
import test_tabs { css, open_tab }
import server/scenarios
import ./account { sign_in_by_form }
import ./main { play }
import ./review_page { ask, press }

test "the README's example gives the figures that it says" with scenarios, test_tabs {
  set_time_limit(2m)
  play(() => {
    tab = open_tab("/")
    sign_in_by_form(tab, "admin", "a-password")

    tab.click("Camps")
    for name in ["Río Blanco", "Piedra", "Icefield"] {
      tab.click("Add a camp")
      tab.type("Name", name)
      press(tab, "Add camp")
    }

    tab.click("Routes")
    for (name, from, to) in [
      ("Eléctrico ford", "Río Blanco", "Piedra"),
      ("Paso Marconi", "Piedra", "Icefield"),
    ] {
      tab.click("Add a route")
      for (field, typed) in [("Name", name), ("From", from), ("To", to)] { tab.type(field, typed) }
      press(tab, "Add route")
    }

    tab.click("Outlook")
    tab.click("Set daily needs")
    tab.type("Meals a day", "12")
    tab.type("Liters of fuel a day", "0.75")
    press(tab, "Save")
    expect tab.texts(css("h1")) == ["0 full days left"]

    for (camp, meals, fuel) in [
      ("Río Blanco", "50", "4"), ("Piedra", "70", "1.5"), ("Icefield", "108", "7.75"),
    ] {
      tab.click("Counts")
      tab.click("Hand in a count")
      tab.type("Camp", camp)
      tab.click("It was today")
      tab.type("Meals", meals)
      tab.type("Stove fuel, in liters", fuel)
      press(tab, "Hand in")
    }

    tab.click(css("nav a[href='/review']"))
    expect ask(tab).last() == "Days left would go from 0 to 17."
    press(tab, "Accept them all")

    tab.click("Outlook")
    expect tab.texts(css("h1")) == ["17 full days left"]
    expect tab.texts(css(".gauge"))
      == ["Food 228 meals, at 12 a day 19 days", "Fuel 13.25 L, at 0.75 L a day 17 days"]
    expect tab.texts(css("tbody tr")) == [
      "Eléctrico ford Río Blanco – Piedra −13 4 days Cuts off Piedra and Icefield, leaving 50 meals and 4 L.",
      "Paso Marconi Piedra – Icefield −10 7 days Cuts off Icefield, leaving 120 meals and 5.5 L.",
    ]
  })
}
