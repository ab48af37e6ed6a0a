// What a camp holds once it has been packed up. The figures are from the valley in sample.tests.
import calls { Seen }
import tasks
import test_tabs { css }
import server/scenarios { TestClient, day, kill, start }
import ./account { joined, signed_in }
import ./camps
import ./entry_log
import ./main { play }
import ./sample {
  accept, add_lago, camp_named, count_at, days_left, numbers_in_use_at, on_5_march,
  pack_up_icefield, set_up_icefield_again, stock_the_valley, use_up,
}

// Carries all that Icefield held to base, recounts base, and sets Icefield up again.
fn move_icefield_to_base(quim: TestClient) {
  pack_up_icefield(quim)
  accept(quim, count_at(quim, "Río Blanco", "2027-03-01", 158, 11.75))
  set_up_icefield_again(quim)
}

test "Pack up asks first, and says what the camp holds" with scenarios, test_tabs {
  play(() => {
    quim = stock_the_valley()
    sample.remove_route(quim, "Paso Marconi")
    icefield = camp_named(quim, "Icefield")
    tab = quim.open_tab("/camps/{icefield.id}")
    tab.click("Pack up")
    expect tab.has_text(css("dialog"), "It holds 108 meals and 7.75 L.")
    expect tab.has_text(css("dialog"), "it would start empty if set up again.")
    tab.click("Cancel")
    expect camp_named(quim, "Icefield") == icefield

    tab.click("Pack up")
    tab.click("Pack it up")
    expect tab.has_text(css(".alert"), "If it's set up again, it will start empty.")
    expect tab.count(css(".stats")) == 0 and numbers_in_use_at(quim, "Icefield").is_empty()
  })
}

test "a camp isn't packed up if it's recounted while the question is open"
    with scenarios, test_tabs {
  play(() => {
    quim = stock_the_valley()
    sample.remove_route(quim, "Paso Marconi")
    tab = signed_in("admin").open_tab("/camps/{camp_named(quim, "Icefield").id}")
    tab.click("Pack up")
    accept(quim, count_at(quim, "Icefield", "2027-03-01", 200, 9))
    scenarios.wait(5s)
    tab.click("Pack it up")
    expect camp_named(quim, "Icefield").is_standing

    scenarios.wait(1s)
    tab.click("Pack up")
    expect tab.has_text(css("dialog"), "It holds 200 meals and 9 L.")
    tab.click("Pack it up")
    expect not camp_named(quim, "Icefield").is_standing
  })
}

test "the day of packing up is the day in Patagonia" with scenarios {
  play(() => {
    quim = stock_the_valley()
    scenarios.move_clock(17h)  // It's now 23:00 on 1 March there, and 2 March in UTC.
    move_icefield_to_base(quim)
    accept(quim, count_at(quim, "Icefield", "2027-03-01", 24, 1.5))
    expect days_left(quim) == 21
  })
}

test "a camp that's set up again starts empty, and is still so after a restart"
    with scenarios, test_tabs {
  play(() => {
    quim = stock_the_valley()
    move_icefield_to_base(quim)
    if each(false, true) {
      kill()
      start([])
    }

    tab = quim.open_tab("/")
    expect tab.texts(css("h1")) == ["19 full days left"]
    expect tab.texts(css(".cautions li")) == ["Uncounted, and taken as empty: Icefield."]
    expect numbers_in_use_at(quim, "Icefield").is_empty()
  })
}

test "an old count stays in the log, which says why it isn't used" with scenarios, test_tabs {
  play(() => {
    quim = stock_the_valley()
    move_icefield_to_base(quim)
    tab = quim.open_tab("/camps")
    expect tab.texts(css("tbody tr")).last() == "Icefield – – None since packing up"
    tab.click("Icefield")
    expect tab.count(css(".stats")) == 0 and tab.texts(css("tbody .badge")) == ["Before packing up"]
    tab.click("Icefield, count 4")
    expect tab.is_visible("This isn't used, since Icefield was packed up after this count.")
  })
}

test "a count that's dated before the packing up can be accepted, but isn't used"
    with scenarios, test_tabs {
  play(() => {
    (quim, ana) = (stock_the_valley(), joined("ana"))
    move_icefield_to_base(quim)
    number = count_at(ana, "Icefield", "2027-02-28", 108, 7.75)
    tab = quim.open_tab("/review")
    expect tab.is_visible("It wouldn't be used, as the camp was packed up after this count.")
    expect tab.texts(css(".forecast strong")) == ["Days left would stay at 19."]
    tab.click("Accept count {number}")
    expect ana.send(Server.entry_log.one(number)).status is :accepted and days_left(ana) == 19
  })
}

test "a later count from the day of packing up is used, and returning it empties the camp"
    with scenarios, test_tabs {
  play(() => {
    (quim, ana) = (stock_the_valley(), joined("ana"))
    move_icefield_to_base(quim)
    scenarios.move_clock(day * 5)
    number = count_at(ana, "Icefield", "2027-03-01", 24, 1.5)
    tab = quim.open_tab("/review")
    expect tab.is_visible(
      "It would be this camp's only accepted count from after it was packed up."
    )
    expect tab.texts(css(".forecast strong")) == ["Days left would go from 19 to 21."]
    tab.click("Accept count {number}")
    expect days_left(ana) == 21

    tab.visit("/counts/{number}")
    tab.click("Return count {number}")
    expect tab.has_text(css("dialog"), "Those from before it was packed up aren't used.")
    tab.type("What's wrong with it?", "That was Toro's.")
    tab.click("Return it")
    expect days_left(ana) == 19 and numbers_in_use_at(ana, "Icefield").is_empty()
  })
}

test "correcting the amounts of a count from before the packing up doesn't bring it back"
    with scenarios {
  play(() => {
    (quim, ana) = (stock_the_valley(), joined("ana"))
    number = count_at(ana, "Icefield", "2027-03-01", 108, 7.75)
    move_icefield_to_base(quim)
    accept(quim, sample.correct(ana, number, "Icefield", "2027-03-01", 96, 7.75))
    expect days_left(ana) == 19 and numbers_in_use_at(ana, "Icefield").is_empty()
  })
}

test "if a count is accepted as its camp is packed up, just one of them works" with scenarios {
  play(() => {
    (quim, leader) = (sample.map_the_valley(), signed_in("admin"))
    sample.remove_route(quim, "Paso Marconi")
    number = count_at(quim, "Icefield", "2027-03-01", 120, 9)
    race = [
      quim.new_call(sample.accept_call(quim, number)),
      leader.new_call(Server.camps.pack_up(Seen.of(camp_named(leader, "Icefield")))),
    ]
    simulate(only: [], () => {
      worked = tasks.map_index(2, i => race[i].send().status() == 200)
      expect worked[0] != worked[1]
      expect quim.send(Server.entry_log.one(number)).is_in_use == worked[0]
    })
  })
}

test "Pack up warns of a shortfall, and is stopped by one that it didn't show"
    with scenarios, test_tabs {
  on_5_march((quim, ana, _) => {
    add_lago(quim)
    late = Server.camps.pack_up(Seen.of(camp_named(quim, "Lago")))
    accept(quim, use_up(ana, "Lago", "2027-03-02", 0, 1.5))
    expect quim.send(late) fails e and e.code == "changed_elsewhere"
    expect days_left(ana) == 17  // Lago has no route, and still costs two days' fuel.

    tab = quim.open_tab("/camps/{camp_named(quim, "Lago").id}")
    tab.click("Pack up")
    expect tab.has_text(
      css("dialog"),
      "Lago is short by 1.5 L, which is taken off every total. "
        + "Check its loads before a recount or packing up clears that.",
    )
    tab.click("Pack it up")
    expect days_left(ana) == 19
  })
}
