// What a review card says. The figures are from the valley in sample.tests.
import test_tabs { css }
import server/scenarios
import ./account { joined }
import ./main { play }
import ./review_page { forecast_on }
import ./sample {
  accept, add_lago, balance_at, carry, count_at, days_left, days_without, on_5_march,
  stock_the_valley, use_up,
}

test "the queue says what accepting each count would do" with scenarios, test_tabs {
  play(() => {
    (quim, ana) = (stock_the_valley(), joined("ana"))
    _ = count_at(ana, "Icefield", "2027-02-25", 29, 7)
    _ = count_at(ana, "Icefield", "2027-02-25", 108, 3)
    _ = count_at(ana, "Toro", "2027-02-10", 900, 90)
    _ = count_at(ana, "Toro", "2027-02-28", 30, 1)
    tab = quim.open_tab("/review")
    expect tab.texts(css(".waiting")) == ["4"]
    expect tab.texts(css(".forecast p")) == [
      "It would replace the count of Feb 21, 2027 (108 meals · 7.75 L).",
      "It would replace the count of Feb 21, 2027 (108 meals · 7.75 L).",
      "It wouldn't be used, as the count of Feb 28, 2027 (30 meals · 1.25 L) is newer.",
      "It would replace a count from the same day (30 meals · 1.25 L), as it was handed in later.",
    ]
    expect tab.texts(css(".forecast strong")) == [
      "Days left would go from 19 to 14.",
      "Days left would go from 19 to 13.",
      "Days left would stay at 19.",
      "Days left would stay at 19.",
    ]

    tab.click("Accept count 6")
    expect tab.is_visible(
      "It wouldn't be used, as a count from the same day (108 meals · 3 L) was handed in later."
    )
    for number in [5, 7, 8] { tab.click("Accept count {number}") }
    expect tab.is_visible("No counts or loads are waiting.") and tab.count(css(".waiting")) == 0
    tab.click("Outlook")
    expect tab.texts(css("h1")) == ["12 full days left"]  // The camps now hold 9.5 liters.
  })
}

test "a carry's card says what both camps would hold, and which route's days would change"
    with scenarios, test_tabs {
  on_5_march((quim, ana, _) => {
    before = ana.send(Server.outlook.overview())
    number = carry(ana, "Icefield", "Río Blanco", "2027-03-02", 48, 4.5)
    expect ana.send(Server.outlook.overview()) == before
    tab = quim.open_tab("/review")
    expect forecast_on(tab) == [
      "Icefield would hold 60 meals and 3.25 L.",
      "Río Blanco would hold 98 meals and 8.5 L.",
      "Days left would stay at 19.",
      "Without Paso Marconi, they'd go from 9 to 15.",
    ]

    tab.click("Accept load {number}")
    expect tab.is_visible("Load 5 is accepted.")
    if each(false, true) {
      scenarios.kill()
      scenarios.start([])
    }

    expect balance_at(ana, "Icefield") == (60, 3.25) and balance_at(ana, "Río Blanco") == (98, 8.5)
    expect days_left(ana) == 19 and days_without(ana, "Paso Marconi") == 15
    expect ana.open_tab("/").is_visible("Last counted over a week ago: Piedra and Icefield.")
  })
}

test "routes with the same days before and after share a line of the card"
    with scenarios, test_tabs {
  on_5_march((quim, _, bo) => {
    _ = count_at(bo, "Piedra", "2027-03-04", 60, 1)
    expect quim.open_tab("/review").texts(css(".route-days li")) == [
      "Without Eléctrico ford, Forest trail or Paso del Viento, they'd go from 19 to 18.",
      "Without Paso Marconi, they'd go from 9 to 8.",
    ]
  })
}

test "routes share a line only if both figures match, and it stands where the first of them would"
    with scenarios, test_tabs {
  on_5_march((quim, ana, _) => {
    add_lago(quim)
    sample.add_route(quim, "Lake shore", :trail, "Toro", "Lago")
    sample.close(quim, "Paso del Viento")
    accept(quim, count_at(ana, "Lago", "2027-03-01", 0, 0.25))
    _ = use_up(ana, "Río Blanco", "2027-03-04", 258, 0)
    _ = use_up(ana, "Río Blanco", "2027-03-04", 0, 1.25)
    expect quim.open_tab("/review").texts(css(".route-days li")) == [
      "Without Eléctrico ford, they'd go from 6 to 0.",
      "Without Forest trail, they'd go from 17 to 0.",
      "Without Paso del Viento or Lake shore, they'd go from 19 to 0.",
      "Without Paso Marconi, they'd go from 9 to 0.",

      // The second card. Lago's quarter of a liter makes up an eighteenth day.
      "Without Eléctrico ford, they'd go from 6 to 5.",
      "Without Forest trail, they'd go from 17 to 16.",
      "Without Paso del Viento, they'd go from 19 to 18.",
      "Without Paso Marconi, they'd go from 9 to 7.",
      "Without Lake shore, they'd go from 19 to 17.",
    ]
  })
}

test "what's used up is taken off, unless the count includes it, and waiting takes nothing off"
    with scenarios, test_tabs {
  on_5_march((quim, ana, _) => {
    accept(quim, use_up(ana, "Río Blanco", "2027-03-04", 36, 2.25))
    expect days_left(ana) == 16 and days_without(ana, "Paso Marconi") == 6

    number = use_up(ana, "Río Blanco", "2027-03-01", 12, 0.75)
    tab = quim.open_tab("/review")
    expect forecast_on(tab) == [
      "Río Blanco's count of Mar 1, 2027 already includes it.",
      "Río Blanco would hold 14 meals and 1.75 L.",
      "Days left would stay at 16.",
    ]
    tab.click("Accept load {number}")
    expect ana.send(Server.entry_log.one(number)).status is :accepted and days_left(ana) == 16
    tab.close()
    scenarios.move_clock(scenarios.day * 7)
    expect days_left(ana) == 16
  })
}
