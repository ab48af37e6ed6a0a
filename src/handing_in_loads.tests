// Handing in a load, and taking it back. The figures are from the valley in sample.tests.
import test_tabs { BrowserTab, css }
import server/scenarios
import ../share/tallies { Tally }
import ./entry_log
import ./handing_in
import ./sample { accept, camp_named, carry, count_at, load_of, on_5_march, use_up }

test "a load that can't be right is refused with a reason, as a correction too" with scenarios {
  on_5_march((quim, ana, _) => {
    number = carry(ana, "Piedra", "Toro", "2027-03-02", 1, 1)
    sample.pack_up_icefield(quim)
    log = ana.send(Server.entry_log.list())
    for (load, reason) in [
      (load_of(ana, "Toro", "Toro", "2027-03-02", 1, 1), "Choose two different camps."),
      (load_of(ana, "Toro", "Piedra", "2027-03-02", 0, 0), "A load needs some meals or some fuel."),
      (load_of(ana, "Toro", none, "2027-03-02", 0, 0), "A load needs some meals or some fuel."),
      (
        load_of(ana, "Toro", none, "2027-03-06", 1, 1),
        "That day hasn't come yet. Enter the day that the load left.",
      ),
      (load_of(ana, "Toro", "Icefield", "2027-03-02", 1, 1), "That camp has been packed up."),
      (load_of(ana, "Icefield", "Toro", "2027-03-02", 1, 1), "That camp has been packed up."),
    ] {
      for call in [Server.handing_in.hand_in(load), Server.handing_in.correct(number, load)] {
        expect ana.send(call) fails e and e.message == reason
      }
    }

    expect ana.send(Server.entry_log.list()) == log
  })
}

test "a member can't accept a load, take back another's, or correct one into a count"
    with scenarios {
  on_5_march((quim, ana, bo) => {
    load = load_of(ana, "Icefield", "Río Blanco", "2027-03-02", 48, 4.5)
    number = ana.send(Server.handing_in.hand_in(load))
    log = ana.send(Server.entry_log.list())
    expect ana.send(sample.accept_call(quim, number)) fails e
      and e.message == "Only the quartermaster can accept a count or a load."
    not_yours = "Only the person who handed in a load can change it."
    expect bo.send(Server.handing_in.correct(number, load)) fails e and e.message == not_yours
    expect bo.send(Server.handing_in.withdraw(number)) fails e and e.message == not_yours
    expect ana.send(Server.handing_in.correct(number, Tally { ..load, kind: :count })) fails e
      and e.message.starts_with("A count can only be corrected by a count")
    expect ana.send(Server.entry_log.list()) == log

    ana.send(Server.handing_in.withdraw(number))
    expect ana.send(Server.entry_log.one(number)).status is :withdrawn
  })
}

// ## Through the page

fn fill_in(tab: BrowserTab, from: Str, to: Str, day: Str, meals: Str, fuel: Str) {
  tab.type("From", from)
  tab.type("To", to)
  tab.type("Date", day)
  tab.type("Meals", meals)
  tab.type("Stove fuel, in liters", fuel)
}

test "a load is handed in from the outlook once, whatever the network does"
    with scenarios, test_tabs {
  on_5_march((_, ana, bo) => {
    tab = ana.open_tab("/")
    tab.click("Hand in a load")
    expect tab.value("Date") == ""
    fill_in(tab, "Icefield", "Río Blanco", "2027-03-02", "48", "4.5")
    tab.set_network(each(:ok, :lost_request(1), :lost_reply(1)))
    tab.click("Hand in")
    scenarios.wait(45s)
    expect tab.texts(css("h1")) == ["Load 5"] and tab.is_visible("Icefield to Río Blanco")
    expect tab.texts(css(".figures dd")) == ["48", "4.5 L", "Mar 2, 2027"]
    tab.click("Counts")
    expect tab.count(css("tbody tr")) == 5
    expect tab.texts(css("tbody tr"))[0]
      == "Icefield Carried to Río Blanco 5 Mar 2, 2027 48 4.5 L ana Waiting"

    tab.click("Outlook")
    expect tab.texts(css(".cautions li")).last() == "1 load is waiting for review."
    _ = count_at(bo, "Toro", "2027-03-05", 1, 1)
    tab.reload()
    expect tab.texts(css(".cautions li")).last() == "1 count and 1 load are waiting for review."
    ana.send(Server.handing_in.withdraw(5))
    _ = count_at(bo, "Piedra", "2027-03-05", 1, 1)
    tab.reload()
    expect tab.texts(css(".cautions li")).last() == "2 counts are waiting for review."
  })
}

test "a camp's screen starts a load from that camp, which may have been used up"
    with scenarios, test_tabs {
  on_5_march((_, ana, _) => {
    toro = camp_named(ana, "Toro").id
    tab = ana.open_tab("/camps/{toro}")
    tab.click("Hand in a load")
    expect tab.value("From") == toro
    tab.type("What happened", "Used up: eaten, burned or lost")
    tab.click("It was today")
    tab.type("Meals", "12")
    tab.type("Stove fuel, in liters", "0")
    tab.click("Hand in")
    expect tab.is_visible("Used up at Toro")
    expect ana.send(Server.entry_log.one(5)).tally
      == load_of(ana, "Toro", none, "2027-03-05", 12, 0)

    tab.click("Hand in another")
    expect tab.texts(css("h1")) == ["Hand in a load"] and tab.value("Meals") == ""
  })
}

test "a load that's half typed is still a load after a reload, and its fate can be corrected"
    with scenarios, test_tabs {
  on_5_march((_, ana, _) => {
    tab = ana.open_tab("/hand-in/load")
    fill_in(tab, "Toro", "Piedra", "2027-03-02", "6", "0")
    tab.reload()
    tab.click("Hand in")
    expect tab.is_visible("Toro to Piedra")
    tab.click("Correct")
    tab.type("What happened", "Used up: eaten, burned or lost")
    tab.click("Hand in")
    expect ana.send(Server.entry_log.one(6)).tally == load_of(ana, "Toro", none, "2027-03-02", 6, 0)
  })
}

test "each mistake in a load is explained at its field" with scenarios, test_tabs {
  on_5_march((_, ana, _) => {
    tab = ana.open_tab("/hand-in/load")
    for (to, day, meals, message) in [
      ("Toro", "2027-03-02", "1", "Choose two different camps."),
      ("Piedra", "2027-03-02", "0", "A load needs some meals or some fuel."),
      ("Piedra", "2027-03-06", "1", "That day hasn't come yet. Enter the day that the load left."),
    ] {
      fill_in(tab, "Toro", to, day, meals, "0")
      tab.click("Hand in")
      expect tab.texts(css(".field-error")) == [message]
    }

    expect ana.send(Server.entry_log.list()).size == 4
  })
}

test "a member hears that their load was returned, corrects it, and withdraws that"
    with scenarios, test_tabs {
  on_5_march((quim, ana, _) => {
    sample.send_back(quim, carry(ana, "Icefield", "Toro", "2027-03-02", 48, 4.5), "Toro?")
    tab = ana.open_tab("/")
    expect tab.texts(css(".returned"))
      == ["Your load that left Icefield on Mar 2, 2027 was returned. See why"]
    tab.click("See why")
    tab.click("Correct")
    tab.type("To", "Piedra")
    tab.click("Hand in")
    expect ana.send(Server.entry_log.one(6)).tally
      == load_of(ana, "Icefield", "Piedra", "2027-03-02", 48, 4.5)

    tab.click("Withdraw")
    expect tab.is_visible("Withdraw this load?")
    tab.click("Withdraw it")
    expect tab.is_visible("Withdrawn")
  })
}

test "a member is told why a load can't be withdrawn, or that there's no such entry"
    with scenarios, test_tabs {
  on_5_march((quim, ana, _) => {
    accept(quim, carry(ana, "Icefield", "Río Blanco", "2027-03-02", 48, 4.5))
    ana.send(Server.handing_in.withdraw(use_up(ana, "Toro", "2027-03-03", 12, 0.75)))
    expect ana.send(Server.handing_in.withdraw(5)) fails e
      and e.message == "That load has been accepted. Ask the quartermaster to return it."
    expect ana.send(Server.handing_in.withdraw(6)) fails e
      and e.message == "You've already withdrawn that load."
    expect ana.open_tab("/counts/99").texts(css("h1")) == ["There's no such count or load."]
  })
}
