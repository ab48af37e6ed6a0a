// Loads, through the page. The figures are from the valley in sample.tests.
import calls { Seen }
import test_tabs { BrowserTab, css }
import server/scenarios
import ./camps
import ./counts
import ./handing_in
import ./outlook
import ./review_page { begin_return, forecast_on }
import ./sample {
  accept, add_lago, balance_at, camp_named, carry, count_at, days_left, days_without, on_5_march,
  use_up,
}

fn fill_in(tab: BrowserTab, from: Str, to: Str, day: Str, meals: Str, fuel: Str) {
  tab.type("From", from)
  tab.type("To", to)
  tab.type("Date", day)
  tab.type("Meals", meals)
  tab.type("Stove fuel, in liters", fuel)
}

test "a load is handed in from the outlook once, whatever the network does"
    with scenarios, test_tabs {
  on_5_march((_, ana, bo) => {
    tab = ana.open_tab("/")
    tab.click("Hand in a load")
    expect tab.value("Date") == ""
    fill_in(tab, "Icefield", "Río Blanco", "2027-03-02", "48", "4.5")
    tab.set_network(each(:ok, :lost_request(1), :lost_reply(1)))
    tab.click("Hand in")
    scenarios.wait(45s)
    expect tab.texts(css("h1")) == ["Load 5"] and tab.is_visible("Icefield to Río Blanco")
    expect tab.texts(css(".figures dd")) == ["48", "4.5 L", "Mar 2, 2027"]
    tab.click("Counts")
    expect tab.count(css("tbody tr")) == 5
    expect tab.texts(css("tbody tr"))[0]
      == "Icefield Carried to Río Blanco 5 Mar 2, 2027 48 4.5 L ana Waiting"

    tab.click("Outlook")
    expect tab.texts(css(".cautions li")).last() == "1 load is waiting for review."
    _ = count_at(bo, "Toro", "2027-03-05", 1, 1)
    tab.reload()
    expect tab.texts(css(".cautions li")).last() == "1 count and 1 load are waiting for review."
  })
}

test "a camp's screen starts a load from that camp, which may have been used up"
    with scenarios, test_tabs {
  on_5_march((_, ana, _) => {
    toro = camp_named(ana, "Toro").id
    tab = ana.open_tab("/camps/{toro}")
    tab.click("Hand in a load")
    expect tab.value("From") == toro
    tab.type("What happened", "Used up: eaten, burned or lost")
    tab.click("It was today")
    tab.type("Meals", "12")
    tab.type("Stove fuel, in liters", "0")
    tab.click("Hand in")
    expect tab.is_visible("Used up at Toro")
    expect ana.send(Server.counts.one(5)).tally
      == sample.load_of(ana, "Toro", none, "2027-03-05", 12, 0)

    tab.click("Hand in another")
    expect tab.texts(css("h1")) == ["Hand in a load"] and tab.value("Meals") == ""
  })
}

test "a load that's half typed is still a load after a reload, and its fate can be corrected"
    with scenarios, test_tabs {
  on_5_march((_, ana, _) => {
    tab = ana.open_tab("/hand-in/load")
    fill_in(tab, "Toro", "Piedra", "2027-03-02", "6", "0")
    tab.reload()
    tab.click("Hand in")
    expect tab.is_visible("Toro to Piedra")
    tab.click("Correct")
    tab.type("What happened", "Used up: eaten, burned or lost")
    tab.click("Hand in")
    expect ana.send(Server.counts.one(6)).tally
      == sample.load_of(ana, "Toro", none, "2027-03-02", 6, 0)
  })
}

test "each mistake in a load is explained at its field" with scenarios, test_tabs {
  on_5_march((_, ana, _) => {
    tab = ana.open_tab("/hand-in/load")
    for (to, day, meals, message) in [
      ("Toro", "2027-03-02", "1", "Choose two different camps."),
      ("Piedra", "2027-03-02", "0", "A load needs some meals or some fuel."),
      ("Piedra", "2027-03-06", "1", "That day hasn't come yet. Enter the day that the load left."),
    ] {
      fill_in(tab, "Toro", to, day, meals, "0")
      tab.click("Hand in")
      expect tab.texts(css(".field-error")) == [message]
    }

    expect ana.send(Server.counts.list()).size == 4
  })
}

test "a member hears that their load was returned, corrects it, and withdraws that"
    with scenarios, test_tabs {
  on_5_march((quim, ana, _) => {
    sample.send_back(quim, carry(ana, "Icefield", "Toro", "2027-03-02", 48, 4.5), "Toro?")
    tab = ana.open_tab("/")
    expect tab.texts(css(".returned"))
      == ["Your load that left Icefield on Mar 2, 2027 was returned. See why"]
    tab.click("See why")
    tab.click("Correct")
    tab.type("To", "Piedra")
    tab.click("Hand in")
    expect ana.send(Server.counts.one(6)).tally
      == sample.load_of(ana, "Icefield", "Piedra", "2027-03-02", 48, 4.5)

    tab.click("Withdraw")
    expect tab.is_visible("Withdraw this load?")
    tab.click("Withdraw it")
    expect tab.is_visible("Withdrawn")
  })
}

test "a member is told why a load can't be withdrawn, or that there's no such entry"
    with scenarios, test_tabs {
  on_5_march((quim, ana, _) => {
    accept(quim, carry(ana, "Icefield", "Río Blanco", "2027-03-02", 48, 4.5))
    ana.send(Server.handing_in.withdraw(use_up(ana, "Toro", "2027-03-03", 12, 0.75)))
    expect ana.send(Server.handing_in.withdraw(5)) fails e
      and e.message == "That load has been accepted. Ask the quartermaster to return it."
    expect ana.send(Server.handing_in.withdraw(6)) fails e
      and e.message == "You've already withdrawn that load."
    expect ana.open_tab("/counts/99").texts(css("h1")) == ["There's no such count or load."]
  })
}

test "the count's form says that a count includes its own day's loads" with scenarios, test_tabs {
  on_5_march((_, ana, _) => {
    expect ana.open_tab("/hand-in")
      .screen()
      .contains("A count is taken to include every load of its own day")
  })
}

// ## Reviewing

test "a carry's card says what both camps would hold, and which route's days would change"
    with scenarios, test_tabs {
  on_5_march((quim, ana, _) => {
    before = ana.send(Server.outlook.overview())
    number = carry(ana, "Icefield", "Río Blanco", "2027-03-02", 48, 4.5)
    expect ana.send(Server.outlook.overview()) == before
    tab = quim.open_tab("/review")
    expect forecast_on(tab) == [
      "Icefield would hold 60 meals and 3.25 L.",
      "Río Blanco would hold 98 meals and 8.5 L.",
      "Days left would stay at 19.",
      "Without Paso Marconi, they'd go from 9 to 15.",
    ]

    tab.click("Accept load {number}")
    expect tab.is_visible("Load 5 is accepted.")
    if each(false, true) {
      scenarios.kill()
      scenarios.start([])
    }

    expect balance_at(ana, "Icefield") == (60, 3.25) and balance_at(ana, "Río Blanco") == (98, 8.5)
    expect days_left(ana) == 19 and days_without(ana, "Paso Marconi") == 15
    expect ana.open_tab("/").is_visible("Last counted over a week ago: Piedra and Icefield.")
  })
}

test "routes with the same days before and after share a line of the card"
    with scenarios, test_tabs {
  on_5_march((quim, _, bo) => {
    _ = count_at(bo, "Piedra", "2027-03-04", 60, 1)
    expect quim.open_tab("/review").texts(css(".route-days li")) == [
      "Without Eléctrico ford, Forest trail or Paso del Viento, they'd go from 19 to 18.",
      "Without Paso Marconi, they'd go from 9 to 8.",
    ]
  })
}

test "routes share a line only if both figures match, and it stands where the first of them would"
    with scenarios, test_tabs {
  on_5_march((quim, ana, _) => {
    add_lago(quim)
    sample.add_route(quim, "Lake shore", :trail, "Toro", "Lago")
    sample.close(quim, "Paso del Viento")
    accept(quim, count_at(ana, "Lago", "2027-03-01", 0, 0.25))
    _ = use_up(ana, "Río Blanco", "2027-03-04", 258, 0)
    _ = use_up(ana, "Río Blanco", "2027-03-04", 0, 1.25)
    expect quim.open_tab("/review").texts(css(".route-days li")) == [
      "Without Eléctrico ford, they'd go from 6 to 0.",
      "Without Forest trail, they'd go from 17 to 0.",
      "Without Paso del Viento or Lake shore, they'd go from 19 to 0.",
      "Without Paso Marconi, they'd go from 9 to 0.",

      // The second card. Lago's quarter of a liter makes up an eighteenth day.
      "Without Eléctrico ford, they'd go from 6 to 5.",
      "Without Forest trail, they'd go from 17 to 16.",
      "Without Paso del Viento, they'd go from 19 to 18.",
      "Without Paso Marconi, they'd go from 9 to 7.",
      "Without Lake shore, they'd go from 19 to 17.",
    ]
  })
}

test "what's used up is taken off, unless the count includes it, and waiting takes nothing off"
    with scenarios, test_tabs {
  on_5_march((quim, ana, _) => {
    accept(quim, use_up(ana, "Río Blanco", "2027-03-04", 36, 2.25))
    expect days_left(ana) == 16 and days_without(ana, "Paso Marconi") == 6

    number = use_up(ana, "Río Blanco", "2027-03-01", 12, 0.75)
    tab = quim.open_tab("/review")
    expect forecast_on(tab) == [
      "Río Blanco's count of Mar 1, 2027 already includes it.",
      "Río Blanco would hold 14 meals and 1.75 L.",
      "Days left would stay at 16.",
    ]
    tab.click("Accept load {number}")
    expect ana.send(Server.counts.one(number)).status is :accepted and days_left(ana) == 16
    tab.close()
    scenarios.move_clock(scenarios.day * 7)
    expect days_left(ana) == 16
  })
}

// ## Returning

test "counts that come before and after a load each keep their part, and returning it undoes the rest"
    with scenarios, test_tabs {
  on_5_march((quim, ana, bo) => {
    load = carry(ana, "Icefield", "Río Blanco", "2027-03-02", 48, 4.5)
    accept(quim, load)
    accept(quim, count_at(ana, "Río Blanco", "2027-03-03", 86, 7.75))
    expect balance_at(ana, "Río Blanco") == (86, 7.75) and balance_at(ana, "Icefield") == (60, 3.25)
    expect days_left(ana) == 18

    count = count_at(bo, "Icefield", "2027-03-01", 96, 7)
    review = quim.open_tab("/review")
    expect review.texts(css(".holdings li")) == ["Icefield would hold 48 meals and 2.5 L."]
    expect review.texts(css(".route-days li"))
      == ["Without Eléctrico ford, Forest trail or Paso del Viento, they'd go from 18 to 17."]
    review.click("Accept count {count}")
    expect days_left(ana) == 17

    // Icefield would go back to its count of 21 February, less the load.
    tab = quim.open_tab("/counts/{count}")
    begin_return(tab, "Return count {count}", "That's not what happened.")
    expect tab.texts(css("dialog li")) == ["Icefield would hold 60 meals and 3.25 L."]

    tab.visit("/counts/{load}")
    begin_return(tab, "Return load {load}", "That's not what happened.")
    expect tab.texts(css("dialog li"))
      == ["Icefield would hold 96 meals and 7 L.", "Río Blanco would hold 86 meals and 7.75 L."]
    tab.click("Return it")
    expect balance_at(ana, "Icefield") == (96, 7) and balance_at(ana, "Río Blanco") == (86, 7.75)
    expect days_left(ana) == 23
  })
}

// ## What the camps hold

const check_its_loads =
  "which is taken off every total. Check its loads before a recount or packing up clears that."

test "the outlook names a short camp, until a return or a recount clears that"
    with scenarios, test_tabs {
  on_5_march((quim, ana, bo) => {
    for member in [ana, bo] {
      accept(quim, carry(member, "Icefield", "Río Blanco", "2027-03-02", 108, 7.75))
    }

    tab = ana.open_tab("/")
    expect tab.texts(css(".shortfall"))
      == ["Icefield is short by 108 meals and 7.75 L, {check_its_loads} See the loads"]
    expect tab.texts(css(".gauge small")) == ["258 meals, at 12 a day", "14.5 L, at 0.75 L a day"]
    expect tab.texts(css(".days-without")) == List.filled(4, Text("19 days"))
    expect tab.texts(css(".pin small"))
      == ["266 meals · 19.5 L", "70 meals · 1.5 L", "30 meals · 1.25 L", "0 meals · 0 L"]

    sample.send_back(quim, 6, "Ana handed that in.")
    tab.reload()
    expect tab.count(css(".shortfall")) == 0 and tab.texts(css("h1")) == ["19 full days left"]

    for day in ["2027-03-02", "2027-03-03"] { accept(quim, use_up(ana, "Toro", day, 24, 0)) }
    tab.reload()
    expect tab.texts(css(".shortfall"))
      == ["Toro is short by 18 meals, {check_its_loads} See the loads"]
    expect tab.texts(css("h1")) == ["17 full days left"]
    tab.click("See the loads at Toro")
    expect tab.texts(css(".stats dd")) == ["0", "1.25 L", "5 days ago"]
    expect tab.texts(css(".result")) == ["That leaves 0 meals and 1.25 L. It's short by 18 meals."]
    tab.click("Camps")
    expect tab.texts(css("tbody tr"))[2] == "Toro Short 0 1.25 L 5 days ago"

    accept(quim, count_at(ana, "Toro", "2027-03-04", 0, 1.25))
    tab.visit("/")
    expect tab.count(css(".shortfall")) == 0 and tab.texts(css("h1")) == ["19 full days left"]
  })
}

test "a camp's screen shows its count, each load that applies, and the result"
    with scenarios, test_tabs {
  on_5_march((quim, ana, _) => {
    accept(quim, use_up(ana, "Toro", "2027-03-04", 12, 0))
    accept(quim, carry(ana, "Icefield", "Toro", "2027-03-02", 48, 4.5))
    accept(quim, carry(ana, "Toro", "Piedra", "2027-03-03", 5, 0.25))
    accept(quim, carry(ana, "Toro", "Piedra", "2027-02-28", 7, 1))  // The count includes this.
    _ = use_up(ana, "Toro", "2027-03-05", 9, 1)
    tab = ana.open_tab("/camps/{camp_named(ana, "Toro").id}")
    expect tab.texts(css(".reckoning tbody tr")) == [
      "Count Feb 28, 2027 30 1.25 L",
      "Carried from Icefield Mar 2, 2027 +48 +4.5 L",
      "Carried to Piedra Mar 3, 2027 −5 −0.25 L",
      "Used up Mar 4, 2027 −12 0 L",
    ]
    expect tab.texts(css(".result")) == ["That leaves 61 meals and 5.5 L."]
    expect tab.texts(css(".stats dd")) == ["61", "5.5 L", "5 days ago"]
    expect tab.texts(css("tbody .badge"))
      == ["Waiting", "Accepted", "Accepted", "Accepted", "Accepted", "In use"]
  })
}

test "an uncounted camp's screen starts from nothing" with scenarios, test_tabs {
  on_5_march((quim, ana, _) => {
    add_lago(quim)
    accept(quim, carry(ana, "Río Blanco", "Lago", "2027-03-02", 24, 1.5))
    tab = quim.open_tab("/camps/{camp_named(quim, "Lago").id}")
    expect tab.is_visible("It has no count in use, so it starts from nothing.")
    expect tab.texts(css(".reckoning tbody tr"))
      == ["Carried from Río Blanco Mar 2, 2027 +24 +1.5 L"]
    expect tab.texts(css(".result")) == ["That leaves 24 meals and 1.5 L."]
    expect days_left(ana) == 17
  })
}

test "an uncounted camp holds its loads, and packing it up doesn't give them back"
    with scenarios, test_tabs {
  on_5_march((quim, ana, _) => {
    add_lago(quim)
    sample.add_route(quim, "Lake shore", :trail, "Toro", "Lago")
    accept(quim, carry(ana, "Río Blanco", "Lago", "2027-03-02", 24, 1.5))
    tab = quim.open_tab("/")
    expect tab.is_visible("Uncounted, so going by loads alone: Lago.")
      and not tab.screen().contains("empty")
    expect tab.texts(css(".pin")).last() == "Lago 24 meals · 1.5 L"
    expect days_left(ana) == 19 and days_without(ana, "Lake shore") == 17
    tab.click("Camps")
    expect tab.texts(css("tbody tr")).last() == "Lago 24 1.5 L No accepted count"

    sample.remove_route(quim, "Lake shore")
    tab.click("Lago")
    tab.click("Pack up")
    expect tab.has_text(css("dialog"), "It holds 24 meals and 1.5 L.")
    tab.click("Pack it up")
    tab.click("Set up again")
    sample.add_route(quim, "Lake shore", :trail, "Toro", "Lago")
    tab.visit("/")
    expect tab.is_visible("Uncounted, and taken as empty: Lago.") and days_left(ana) == 17
    expect balance_at(ana, "Lago") == (0, 0) and balance_at(ana, "Río Blanco") == (26, 2.5)
  })
}

test "Pack up warns of a shortfall, and is stopped by one that it didn't show"
    with scenarios, test_tabs {
  on_5_march((quim, ana, _) => {
    add_lago(quim)
    late = Server.camps.pack_up(Seen.of(camp_named(quim, "Lago")))
    accept(quim, use_up(ana, "Lago", "2027-03-02", 0, 1.5))
    expect quim.send(late) fails e and e.code == "changed_elsewhere"
    expect days_left(ana) == 17  // Lago has no route, and still costs two days' fuel.

    tab = quim.open_tab("/camps/{camp_named(quim, "Lago").id}")
    tab.click("Pack up")
    expect tab.has_text(css("dialog"), "Lago is short by 1.5 L, {check_its_loads}")
    tab.click("Pack it up")
    expect days_left(ana) == 19
  })
}
