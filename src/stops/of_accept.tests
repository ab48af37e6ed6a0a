// When a card's Accept is stopped. The figures are from the valley in sample.tests.
import tasks
import test_tabs { BrowserTab, css }
import server/scenarios { TestClient, becomes_true, wait }
import ../../share/tallies { Tally }
import ../account { joined, signed_in }
import ../entry { Status }
import ../entry_log
import ../handing_in
import ../main { play }
import ../review_page { forecast_on, press, same_day_warnings }
import ../sample {
  accept, balance_at, carry, count_at, count_icefield_and_then_carry, count_toro_and_carry_there,
  days_left, is_waiting, map_the_valley, numbers_in_use_at, on_5_march, pack_up_icefield,
  stock_the_valley, tally_of, use_up,
}

// ## By a change that hasn't reached the screen

test "an Accept is stopped by a change at either of its camps, and not by one elsewhere"
    with scenarios {
  on_5_march((quim, ana, _) => {
    late = sample.accept_call(quim, carry(ana, "Icefield", "Río Blanco", "2027-03-02", 48, 4.5))
    camp = each("Icefield", "Río Blanco", "Toro")
    accept(quim, use_up(ana, camp, "2027-03-03", 1, 0))
    if camp == "Toro" {
      _ = quim.send(late)
    } else {
      expect quim.send(late) fails e and e.code == "changed_elsewhere"
    }
  })
}

test "of two loads from one camp that are accepted at once, one is stopped" with scenarios {
  on_5_march((quim, ana, bo) => {
    numbers = [ana, bo].map(it => carry(it, "Icefield", "Río Blanco", "2027-03-02", 108, 7.75))
    race = [
      (quim, sample.accept_call(quim, numbers[0])),
      (signed_in("admin"), sample.accept_call(quim, numbers[1])),
    ]
    simulate(only: [], () => {
      worked = tasks.map_index(2, i => race[i].0.post_call(race[i].1).status() == 200)
      expect worked[0] != worked[1] and balance_at(ana, "Icefield") == (0, 0)
    })
  })
}

test "a decision from a screen that's out of date is refused, and says why" with scenarios {
  play(() => {
    (quim, ana) = (map_the_valley(), joined("ana"))
    first = count_at(ana, "Toro", "2027-02-27", 80, 1)
    late_accept = sample.accept_call(quim, first)
    second =
      ana.send(Server.handing_in.correct(first, tally_of(ana, "Toro", "2027-02-27", 8000, 1)))
    expect quim.send(late_accept) fails e and e.message.contains("since corrected")

    late_return = sample.return_call(quim, second, "Too many")
    accept(quim, second)
    expect quim.send(late_return) fails e and e.message == "That count has already been accepted."
    expect ana.send(Server.handing_in.withdraw(second)) fails e
      and e.message.starts_with("That count has been accepted.")
  })
}

test "a quartermaster whose Accept is overtaken by a withdrawal is told so"
    with scenarios, test_tabs {
  play(() => {
    (quim, ana) = (map_the_valley(), joined("ana"))
    number = count_at(ana, "Toro", "2027-03-01", 9, 1)
    tab = quim.open_tab("/review")
    expect tab.texts(css(".forecast"))
      == ["It would be this camp's first accepted count. Toro would hold 9 meals and 1 L."]
    tab.set_network(:late_request(2s))
    tab.click("Accept count {number}")
    ana.send(Server.handing_in.withdraw(number))
    expect becomes_true(10s, () => tab.is_visible("Its author has since withdrawn that count."))
  })
}

test "a count that the queue said wouldn't be used isn't put to use by a late Accept"
    with scenarios, test_tabs {
  play(() => {
    (quim, ana) = (stock_the_valley(), joined("ana"))
    number = count_at(ana, "Toro", "2027-02-10", 900, 90)
    tab = signed_in("admin").open_tab("/review")
    expect tab.is_visible("Days left would stay at 19.")
    tab.set_network(:late_request(2s))
    tab.click("Accept count {number}")
    sample.send_back(quim, 3, "That was Piedra's.")
    wait(10s)
    expect ana.open_tab("/").texts(css("h1")) == ["17 full days left"]  // Toro holds nothing.
    expect tab.is_visible("Days left would go from 17 to 94.")

    tab.set_network(:ok)
    tab.click("Accept count {number}")
    expect ana.open_tab("/").texts(css("h1")) == ["94 full days left"]
  })
}

test "a count isn't accepted over another from the same day without word of the tie"
    with scenarios, test_tabs {
  play(() => {
    (quim, ana) = (stock_the_valley(), joined("ana"))
    raided = count_at(ana, "Icefield", "2027-02-27", 0, 0)
    full = count_at(ana, "Icefield", "2027-02-27", 108, 7)
    tab = signed_in("admin").open_tab("/review")
    tab.set_network(:late_request(2s))
    tab.click("Accept count {full}")
    accept(quim, raided)
    wait(10s)
    expect ana.send(Server.entry_log.one(raided)).is_in_use
    expect tab.texts(css(".forecast p"))
      == ["It would replace a count from the same day (0 meals · 0 L), as it was handed in later."]
  })
}

test "Accept is stopped once if the camp has been packed up since its card was drawn"
    with scenarios, test_tabs {
  play(() => {
    (quim, ana, leader) = (stock_the_valley(), joined("ana"), signed_in("admin"))
    number = count_at(ana, "Icefield", "2027-03-01", 120, 9)
    tab = quim.open_tab("/review")
    expect tab.texts(css(".forecast strong")) == ["Days left would go from 19 to 21."]
    tab.set_network(:late_request(2s))
    tab.click("Accept count {number}")
    pack_up_icefield(leader)
    wait(10s)
    expect ana.send(Server.entry_log.one(number)).status is :waiting
    expect tab.is_visible("It wouldn't be used, as the camp was packed up after this count.")

    tab.set_network(:ok)
    tab.click("Accept count {number}")
    expect ana.send(Server.entry_log.one(number)).status is :accepted
    expect numbers_in_use_at(ana, "Icefield").is_empty()
  })
}

test "a load's Accept is stopped if its camp is packed up, and it then applies only where it arrived"
    with scenarios, test_tabs {
  on_5_march((quim, ana, _) => {
    load = sample.load_of(ana, "Icefield", "Río Blanco", "2027-03-05", 108, 7.75)
    (number, leader) = (ana.send(Server.handing_in.hand_in(load)), signed_in("admin"))
    tab = quim.open_tab("/review")
    tab.set_network(:late_request(2s))
    tab.click("Accept load {number}")
    sample.pack_up_icefield(leader)
    wait(10s)
    expect ana.send(Server.entry_log.one(number)).status is :waiting

    tab.set_network(:ok)
    sample.set_up_icefield_again(leader)
    expect days_left(ana) == 9
    mended = ana.send(Server.handing_in.correct(number, Tally { ..load, note: "By sled" }))
    tab.reload()
    expect forecast_on(tab)[..4] == [
      "It wouldn't apply at Icefield, as that camp was packed up after this load.",
      "Icefield would hold 0 meals and 0 L.",
      "Río Blanco would hold 158 meals and 11.75 L.",
      "Days left would go from 9 to 19.",
    ]
    tab.click("Accept load {mended}")
    expect balance_at(ana, "Río Blanco") == (158, 11.75) and balance_at(ana, "Icefield") == (0, 0)
    expect days_left(ana) == 19
  })
}

test "a press is stopped once by a warning that hasn't reached the screen"
    with scenarios, test_tabs {
  on_5_march((quim, ana, bo) => {
    _ = count_at(bo, "Icefield", "2027-03-02", 108, 7.75)
    _ = count_at(bo, "Piedra", "2027-03-04", 66, 1.5)
    (tab, leader, is_all) = (quim.open_tab("/review"), signed_in("admin"), each(false, true))
    (button, place) = if is_all {
      ("Accept them all", "dialog")
    } else {
      ("Accept count 5", "article")
    }

    if is_all { tab.click("Accept all") }
    tab.set_network(:late_request(2s))
    tab.click(button)

    // This changes neither of the counts' sums.
    accept(leader, carry(ana, "Icefield", "Río Blanco", "2027-03-02", 48, 4.5))
    wait(10s)
    expect days_left(ana) == 19

    if is_all { tab.click("Accept all") }
    expect same_day_warnings(tab, place)
      == ["Icefield's count of Mar 2, 2027 is taken to include load 7, from the same day."]
    tab.click(button)
    expect days_left(ana) == 25
  })
}

// ## By a change that has been drawn

test "Accept is stopped once if someone else has changed what its card says"
    with scenarios, test_tabs {
  play(() => {
    quim = stock_the_valley()
    number = count_at(quim, "Toro", "2027-02-10", 900, 90)
    tab = signed_in("admin").open_tab("/review")
    sample.send_back(quim, 3, "That was Piedra's.")
    wait(5s)
    for status in [Status.waiting, Status.accepted] {
      tab.click("Accept count {number}")
      expect quim.send(Server.entry_log.one(number)).status == status
      wait(1s)
    }
  })
}

test "Accept is stopped once if someone else's review has changed a load's card"
    with scenarios, test_tabs {
  on_5_march((quim, ana, bo) => {
    for member in [ana, bo] {
      _ = carry(member, "Icefield", "Río Blanco", "2027-03-02", 108, 7.75)
    }

    elsewhere = use_up(ana, "Toro", "2027-03-02", 1, 0)
    tab = quim.open_tab("/review")
    accept(signed_in("admin"), 5)
    wait(5s)
    tab.click("Accept load {elsewhere}")
    for is_accepted in [false, true] {
      tab.click("Accept load 6")
      expect (ana.send(Server.entry_log.one(6)).status is :accepted) == is_accepted
      wait(1s)
    }
  })
}

test "a count's card warns once the load is accepted, and is stopped if someone else did that"
    with scenarios, test_tabs {
  on_5_march((quim, ana, bo) => {
    count_icefield_and_then_carry(ana, bo)
    (tab, is_own) = (quim.open_tab("/review"), each(true, false))
    if is_own { tab.click("Accept load 6") } else { accept(signed_in("admin"), 6) }
    wait(5s)
    expect same_day_warnings(tab, "article")
      == ["Icefield's count of Mar 2, 2027 is taken to include load 6, from the same day."]
    if not is_own {
      tab.click("Accept count 5")
      expect days_left(ana) == 19
      wait(1s)
    }

    tab.click("Accept count 5")
    expect days_left(ana) == 25
  })
}

fn expect_one_stop_of_load_6(tab: BrowserTab, member: TestClient, days: (Int, Int)) {
  press(tab, "Accept count 5")
  expect not is_waiting(member, 5)
  press(tab, "Accept load 6")
  expect is_waiting(member, 6) and days_left(member) == days.0
  expect tab.screen().contains("has changed")
  press(tab, "Accept load 6")
  expect days_left(member) == days.1
}

test "the stop for someone else's review outlasts an Accept at the same camp"
    with scenarios, test_tabs {
  on_5_march((quim, ana, _) => {
    count_toro_and_carry_there(ana)
    _ = count_at(ana, "Icefield", "2027-03-05", 108, 7.75)
    tab = quim.open_tab("/review")
    accept(signed_in("admin"), 7)
    wait(3s)
    expect_one_stop_of_load_6(tab, ana, (19, 25))
  })
}

test "the stop for a packing up outlasts an Accept at the same camp" with scenarios, test_tabs {
  on_5_march((quim, ana, _) => {
    count_toro_and_carry_there(ana)
    tab = quim.open_tab("/review")
    sample.pack_up_icefield(signed_in("admin"))
    wait(3s)
    expect_one_stop_of_load_6(tab, ana, (9, 15))
  })
}

test "the stop for someone else's review outlasts a long wait and an Accept elsewhere"
    with scenarios, test_tabs {
  on_5_march((quim, ana, _) => {
    _ = count_at(ana, "Piedra", "2027-03-04", 66, 1.5)
    _ = carry(ana, "Icefield", "Toro", "2027-03-05", 48, 4.5)
    _ = count_at(ana, "Icefield", "2027-03-05", 108, 7.75)
    tab = quim.open_tab("/review")
    accept(signed_in("admin"), 7)
    wait(11m)
    expect_one_stop_of_load_6(tab, ana, (19, 25))
  })
}

test "an Accept in another tab counts as someone else's change" with scenarios, test_tabs {
  on_5_march((quim, ana, _) => {
    count_toro_and_carry_there(ana)
    (one, other) = (quim.open_tab("/review"), quim.open_tab("/review"))
    one.click("Accept count 5")
    wait(3s)
    press(other, "Accept load 6")
    expect other.is_visible(
      "A camp, or what it holds, has changed. See what accepting this one would do, and try again."
    )
    expect balance_at(ana, "Toro") == (28, 1.25)
    press(other, "Accept load 6")
    expect balance_at(ana, "Toro") == (76, 5.75) and days_left(ana) == 19
  })
}

test "a double press doesn't get past a stop" with scenarios, test_tabs {
  on_5_march((quim, ana, _) => {
    count_toro_and_carry_there(ana)
    tab = quim.open_tab("/review")
    accept(signed_in("admin"), 5)
    wait(3s)
    if each(true, false) {
      tab.double_click("Accept load 6")
    } else {
      for _ in 0..2 { tab.tap("Accept load 6") }
    }

    wait(1s)
    expect is_waiting(ana, 6)
    press(tab, "Accept load 6")
    expect not is_waiting(ana, 6)
  })
}

test "a press that never reaches the server doesn't use up a stop" with scenarios, test_tabs {
  on_5_march((quim, ana, _) => {
    count_toro_and_carry_there(ana)
    tab = quim.open_tab("/review")
    accept(signed_in("admin"), 5)
    wait(3s)
    tab.set_network(:offline)
    tab.click("Accept load 6")
    wait(2m)
    tab.set_network(:ok)
    wait(1m)
    for is_stopped in [true, false] {
      press(tab, "Accept load 6")
      expect is_waiting(ana, 6) == is_stopped
    }
  })
}

// ## The quartermaster's own reviews

test "a card warns that a camp would be short, and the quartermaster's own Accept doesn't stop the next"
    with scenarios, test_tabs {
  on_5_march((quim, ana, bo) => {
    for member in [ana, bo] {
      _ = carry(member, "Icefield", "Río Blanco", "2027-03-02", 108, 7.75)
    }

    tab = quim.open_tab("/review")
    expect tab.count(css(".forecast.amber")) == 0
    tab.click("Accept load 5")
    expect tab.count(css(".forecast.amber")) == 1
      and forecast_on(tab) == [
        "Icefield would hold 0 meals and 0 L. It would be short by 108 meals and 7.75 L.",
        "Río Blanco would hold 266 meals and 19.5 L.",
        "Days left would stay at 19.",
      ]
    tab.click("Accept load 6")
    expect balance_at(ana, "Río Blanco") == (266, 19.5)
  })
}

test "the quartermaster's own Accepts and Returns stop nothing" with scenarios, test_tabs {
  on_5_march((quim, ana, _) => {
    count_toro_and_carry_there(ana)
    _ = count_at(ana, "Piedra", "2027-03-04", 66, 1.5)
    _ = use_up(ana, "Toro", "2027-03-05", 12, 0.75)
    _ = count_at(ana, "Piedra", "2027-03-03", 1, 1)
    tab = quim.open_tab("/review")
    for button in ["Accept count 5", "Accept load 6", "Return count 9"] { tab.click(button) }
    tab.type("What's wrong with it?", "Too few")
    for button in ["Return it", "Accept all", "Accept them all"] { tab.click(button) }
    expect tab.is_visible("No counts or loads are waiting.")
    expect balance_at(ana, "Toro") == (64, 5) and days_left(ana) == 18
  })
}

test "an Accept that's pressed behind a slow one is only stopped if that changes its card"
    with scenarios, test_tabs {
  on_5_march((quim, ana, _) => {
    count_toro_and_carry_there(ana)
    _ = count_at(ana, "Icefield", "2027-03-04", 100, 7)
    (tab, is_load_next) = (quim.open_tab("/review"), each(true, false))
    tab.set_network(each(:late_request(1500ms), :late_reply(1500ms), :lost_reply(1)))
    tab.click("Accept count 5")
    tab.click(if is_load_next { "Accept load 6" } else { "Accept count 7" })
    wait(10s)
    expect is_waiting(ana, 6) and is_waiting(ana, 7) == is_load_next
    press(tab, "Accept load 6")
    expect not is_waiting(ana, 6)
  })
}

test "Accept all doesn't stop the Accept of a card that came too late for it"
    with scenarios, test_tabs {
  on_5_march((quim, ana, _) => {
    count_toro_and_carry_there(ana)
    tab = quim.open_tab("/review")
    tab.click("Accept all")
    tab.set_network(:late_request(1500ms))
    tab.click("Accept them all")
    _ = use_up(ana, "Toro", "2027-03-05", 12, 0.75)
    wait(5s)
    press(tab, "Accept load 7")
    expect balance_at(ana, "Toro") == (64, 5)
  })
}
