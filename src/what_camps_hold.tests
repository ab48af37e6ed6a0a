// How a camp's count and loads add up. The figures are from the valley in sample.tests.
import test_tabs { css }
import server/scenarios { TestClient }
import ./account { joined }
import ./entry_log
import ./handing_in
import ./main { play }
import ./sample {
  accept, add_lago, balance_at, camp_named, carry, count_at, days_left, days_without, load_of,
  map_the_valley, on_5_march, use_up,
}

fn numbers_in_use(member: TestClient) -> List<Int> {
  member.send(Server.entry_log.list()).filter(it => it.is_in_use).map(it => it.number)
}

test "an older count never replaces a newer one, unless that's returned" with scenarios {
  play(() => {
    (quim, ana) = (map_the_valley(), joined("ana"))
    newer = count_at(ana, "Toro", "2027-02-27", 10, 1)
    older = count_at(ana, "Toro", "2027-02-20", 80, 8)
    elsewhere = count_at(ana, "Piedra", "2027-02-01", 5, 5)
    expect numbers_in_use(ana).is_empty()
    for number in [newer, older, elsewhere] { accept(quim, number) }
    expect numbers_in_use(ana) == [elsewhere, newer]

    sample.send_back(quim, newer, "That was Piedra's.")
    expect numbers_in_use(ana) == [elsewhere, older]
  })
}

test "each end of a load is judged by its own camp's count" with scenarios {
  on_5_march((quim, ana, _) => {
    (day_carried, at_piedra, at_toro) = each(
      ("2027-02-22", 70, 30),  // Piedra was counted on this day,
      ("2027-02-23", 60, 30),
      ("2027-02-28", 60, 30),  // and Toro on this one.
      ("2027-03-01", 60, 40),
    )
    number = carry(ana, "Piedra", "Toro", day_carried, 10, 0)
    expect balance_at(ana, "Piedra").0 == 70 and balance_at(ana, "Toro").0 == 30
    accept(quim, number)
    expect balance_at(ana, "Piedra").0 == at_piedra and balance_at(ana, "Toro").0 == at_toro
    expect sample.numbers_in_use_at(ana, "Piedra") == [2]

    sample.send_back(quim, number, "We never took it.")
    expect balance_at(ana, "Piedra").0 == 70 and balance_at(ana, "Toro").0 == 30
  })
}

test "a load and a count of the same day give the same figures in any order" with scenarios {
  on_5_march((quim, ana, bo) => {
    for is_load in each([true, false], [false, true]) {
      _ = if is_load {
        carry(ana, "Icefield", "Río Blanco", "2027-03-02", 48, 4.5)
      } else {
        count_at(bo, "Río Blanco", "2027-03-02", 98, 8.5)
      }
    }

    for number in each([5, 6], [6, 5]) { accept(quim, number) }
    expect balance_at(ana, "Río Blanco") == (98, 8.5) and balance_at(ana, "Icefield") == (60, 3.25)
    expect days_left(ana) == 19
  })
}

test "a camp is only short if the whole sum is, and can hold more than a count can" with scenarios {
  on_5_march((quim, ana, _) => {
    accept(quim, use_up(ana, "Toro", "2027-03-02", 40, 2))
    expect balance_at(ana, "Toro") == (-10, -0.75)
    for _ in 0..2 {
      accept(quim, carry(ana, "Piedra", "Toro", "2027-03-03", 100_000, 100_000))
    }

    expect balance_at(ana, "Toro") == (199_990, 199_999.25)
  })
}

test "a correction keeps a load's place only if it keeps the date and both ends" with scenarios {
  on_5_march((quim, ana, _) => {
    (from, to, day_carried, at_icefield) = each(
      ("Toro", some("Icefield"), "2027-03-05", 0),
      ("Toro", some("Icefield"), "2027-03-04", 12),
      ("Piedra", some("Icefield"), "2027-03-05", 12),
      ("Toro", some("Piedra"), "2027-03-05", 12),
      ("Toro", none, "2027-03-05", 12),
    )
    first = ana.send(Server.handing_in.hand_in(load_of(ana, from, to, day_carried, 21, 1)))
    sample.pack_up_icefield(quim)
    sample.set_up_icefield_again(quim)
    load = load_of(ana, "Toro", "Icefield", "2027-03-05", 12, 0)
    accept(quim, ana.send(Server.handing_in.correct(first, load)))
    expect balance_at(ana, "Icefield").0 == at_icefield and balance_at(ana, "Toro").0 == 18

    // This is handed in since the packing up, but is dated before it.
    accept(quim, carry(ana, "Toro", "Icefield", "2027-03-04", 5, 0))
    expect balance_at(ana, "Icefield").0 == at_icefield and balance_at(ana, "Toro").0 == 13
  })
}

test "a carry that's accepted twice adds no days, even once its camp is cut off" with scenarios {
  on_5_march((quim, ana, bo) => {
    for member in [ana, bo] {
      accept(quim, carry(member, "Icefield", "Río Blanco", "2027-03-02", 108, 7.75))
      expect days_left(ana) == 19 and days_without(ana, "Paso Marconi") == 19
    }

    sample.close(quim, "Paso Marconi")
    expect days_left(ana) == 19
  })
}

// ## Through the page

const check_its_loads =
  "which is taken off every total. Check its loads before a recount or packing up clears that."

test "the outlook names a short camp, until a return or a recount clears that"
    with scenarios, test_tabs {
  on_5_march((quim, ana, bo) => {
    for member in [ana, bo] {
      accept(quim, carry(member, "Icefield", "Río Blanco", "2027-03-02", 108, 7.75))
    }

    tab = ana.open_tab("/")
    expect tab.texts(css(".shortfall"))
      == ["Icefield is short by 108 meals and 7.75 L, {check_its_loads} See the loads"]
    expect tab.texts(css(".gauge small")) == ["258 meals, at 12 a day", "14.5 L, at 0.75 L a day"]
    expect tab.texts(css(".days-without")) == List.filled(4, Text("19 days"))
    expect tab.texts(css(".pin small"))
      == ["266 meals · 19.5 L", "70 meals · 1.5 L", "30 meals · 1.25 L", "0 meals · 0 L"]

    sample.send_back(quim, 6, "Ana handed that in.")
    tab.reload()
    expect tab.count(css(".shortfall")) == 0 and tab.texts(css("h1")) == ["19 full days left"]

    for day in ["2027-03-02", "2027-03-03"] { accept(quim, use_up(ana, "Toro", day, 24, 0)) }
    tab.reload()
    expect tab.texts(css(".shortfall"))
      == ["Toro is short by 18 meals, {check_its_loads} See the loads"]
    expect tab.texts(css("h1")) == ["17 full days left"]
    tab.click("See the loads at Toro")
    expect tab.texts(css(".stats dd")) == ["0", "1.25 L", "5 days ago"]
    expect tab.texts(css(".result")) == ["That leaves 0 meals and 1.25 L. It's short by 18 meals."]
    tab.click("Camps")
    expect tab.texts(css("tbody tr"))[2] == "Toro Short 0 1.25 L 5 days ago"

    accept(quim, count_at(ana, "Toro", "2027-03-04", 0, 1.25))
    tab.visit("/")
    expect tab.count(css(".shortfall")) == 0 and tab.texts(css("h1")) == ["19 full days left"]
  })
}

test "a camp's screen shows its count, each load that applies, and the result"
    with scenarios, test_tabs {
  on_5_march((quim, ana, _) => {
    accept(quim, use_up(ana, "Toro", "2027-03-04", 12, 0))
    accept(quim, carry(ana, "Icefield", "Toro", "2027-03-02", 48, 4.5))
    accept(quim, carry(ana, "Toro", "Piedra", "2027-03-03", 5, 0.25))
    accept(quim, carry(ana, "Toro", "Piedra", "2027-02-28", 7, 1))  // The count includes this.
    _ = use_up(ana, "Toro", "2027-03-05", 9, 1)
    tab = ana.open_tab("/camps/{camp_named(ana, "Toro").id}")
    expect tab.texts(css(".reckoning tbody tr")) == [
      "Count Feb 28, 2027 30 1.25 L",
      "Carried from Icefield Mar 2, 2027 +48 +4.5 L",
      "Carried to Piedra Mar 3, 2027 −5 −0.25 L",
      "Used up Mar 4, 2027 −12 0 L",
    ]
    expect tab.texts(css(".result")) == ["That leaves 61 meals and 5.5 L."]
    expect tab.texts(css(".stats dd")) == ["61", "5.5 L", "5 days ago"]
    expect tab.texts(css("tbody .badge"))
      == ["Waiting", "Accepted", "Accepted", "Accepted", "Accepted", "In use"]
  })
}

test "an uncounted camp's screen starts from nothing" with scenarios, test_tabs {
  on_5_march((quim, ana, _) => {
    add_lago(quim)
    accept(quim, carry(ana, "Río Blanco", "Lago", "2027-03-02", 24, 1.5))
    tab = quim.open_tab("/camps/{camp_named(quim, "Lago").id}")
    expect tab.is_visible("It has no count in use, so it starts from nothing.")
    expect tab.texts(css(".reckoning tbody tr"))
      == ["Carried from Río Blanco Mar 2, 2027 +24 +1.5 L"]
    expect tab.texts(css(".result")) == ["That leaves 24 meals and 1.5 L."]
    expect days_left(ana) == 17
  })
}

test "an uncounted camp holds its loads, and packing it up doesn't give them back"
    with scenarios, test_tabs {
  on_5_march((quim, ana, _) => {
    add_lago(quim)
    sample.add_route(quim, "Lake shore", :trail, "Toro", "Lago")
    accept(quim, carry(ana, "Río Blanco", "Lago", "2027-03-02", 24, 1.5))
    tab = quim.open_tab("/")
    expect tab.is_visible("Uncounted, so going by loads alone: Lago.")
      and not tab.screen().contains("empty")
    expect tab.texts(css(".pin")).last() == "Lago 24 meals · 1.5 L"
    expect days_left(ana) == 19 and days_without(ana, "Lake shore") == 17
    tab.click("Camps")
    expect tab.texts(css("tbody tr")).last() == "Lago 24 1.5 L No accepted count"

    sample.remove_route(quim, "Lake shore")
    tab.click("Lago")
    tab.click("Pack up")
    expect tab.has_text(css("dialog"), "It holds 24 meals and 1.5 L.")
    tab.click("Pack it up")
    tab.click("Set up again")
    sample.add_route(quim, "Lake shore", :trail, "Toro", "Lago")
    tab.visit("/")
    expect tab.is_visible("Uncounted, and taken as empty: Lago.") and days_left(ana) == 17
    expect balance_at(ana, "Lago") == (0, 0) and balance_at(ana, "Río Blanco") == (26, 2.5)
  })
}
