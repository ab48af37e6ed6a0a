// When a Return is stopped. The figures are from the valley in sample.tests.
import test_tabs { css }
import server/scenarios { becomes_true, wait }
import ../../share/tallies { Tally }
import ../account { joined, signed_in }
import ../entry_log
import ../handing_in
import ../main { play }
import ../review_page { begin_return, changed_since_opened, press }
import ../sample {
  accept, balance_at, carry, count_at, count_toro_and_carry_there, days_left, is_waiting,
  map_the_valley, on_5_march, stock_the_valley, tally_of, use_up,
}

test "a return that was begun before someone else accepted the count doesn't undo that"
    with scenarios, test_tabs {
  play(() => {
    (quim, ana) = (map_the_valley(), joined("ana"))
    tally = Tally { ..tally_of(ana, "Toro", "2027-03-01", 9, 1), note: "A fox got in." }
    number = ana.send(Server.handing_in.hand_in(tally))
    tab = signed_in("admin").open_tab("/counts/{number}")
    expect tab.is_visible("A fox got in.")
    tab.click("Review it")
    begin_return(tab, "Return count {number}", "Only 9?")
    tab.set_network(:late_request(2s))
    tab.click("Return it")
    accept(quim, number)
    expect becomes_true(10s, () => tab.is_visible("That count has already been accepted."))
    expect ana.open_tab("/counts/{number}").has_text(css(".verdict"), "Accepted by quim")
  })
}

test "a count that comes into use while its return is being typed isn't returned unawares"
    with scenarios, test_tabs {
  play(() => {
    quim = stock_the_valley()
    newer = count_at(quim, "Icefield", "2027-02-27", 100, 7)
    accept(quim, newer)
    tab = signed_in("admin").open_tab("/counts/4")
    begin_return(tab, "Return count 4", "Out of date")
    sample.send_back(quim, newer, "That was Piedra's.")
    wait(5s)
    tab.click("Return it")
    expect quim.send(Server.entry_log.one(4)).is_in_use
    expect tab.has_text(css("dialog"), "Icefield will go back to the latest of its other")

    wait(1s)
    tab.click("Return it")
    expect quim.send(Server.entry_log.one(4)).review?.reason == "Out of date"
  })
}

test "a Return is stopped once if what its dialog says has changed, drawn yet or not"
    with scenarios, test_tabs {
  on_5_march((quim, ana, _) => {
    load = carry(ana, "Icefield", "Toro", "2027-03-02", 48, 4.5)
    accept(quim, load)
    eaten = use_up(ana, "Toro", "2027-03-03", 40, 0)
    tab = signed_in("admin").open_tab("/counts/{load}")
    begin_return(tab, "Return load {load}", "That's not what happened.")
    is_drawn = each(true, false)
    if not is_drawn {
      tab.set_network(:late_request(2s))
      tab.click("Return it")
    }

    accept(quim, eaten)
    wait(10s)
    tab.set_network(:ok)
    if is_drawn { tab.click("Return it") }
    expect ana.send(Server.entry_log.one(load)).status is :accepted
    expect tab.texts(css("dialog li"))[1]
      == "Toro would hold 0 meals and 1.25 L. It would be short by 10 meals."

    wait(1s)
    tab.click("Return it")
    expect balance_at(ana, "Toro") == (-10, 1.25)
  })
}

test "a Return's stop outlasts a long wait and another Return" with scenarios, test_tabs {
  on_5_march((quim, ana, _) => {
    for camp in ["Piedra", "Icefield"] { _ = count_at(ana, camp, "2027-03-04", 66, 1.5) }
    tab = quim.open_tab("/review")
    sample.pack_up_icefield(signed_in("admin"))
    wait(each(3s, 11m))
    for number in [5, 6] {
      begin_return(tab, "Return count {number}", "Recount it.")
      press(tab, "Return it")
    }

    expect not is_waiting(ana, 5) and is_waiting(ana, 6)
    expect tab.screen().contains("this has changed since you saw it")
    press(tab, "Return it")
    expect not is_waiting(ana, 6)
  })
}

test "a Return is stopped once if its dialog is redrawn, and keeps the reason"
    with scenarios, test_tabs {
  on_5_march((quim, ana, _) => {
    _ = carry(ana, "Icefield", "Río Blanco", "2027-03-02", 48, 4.5)
    _ = use_up(ana, "Icefield", "2027-03-03", 12, 0.75)
    tab = quim.open_tab("/review")
    tab.click("Return load 5")
    expect tab.texts(css("dialog li"))
      == ["Icefield would hold 108 meals and 7.75 L.", "Río Blanco would hold 50 meals and 4 L."]
    tab.type("What's wrong with it?", "Recount it.")
    accept(signed_in("admin"), 6)
    wait(3s)
    expect tab.texts(css("dialog li"))[0] == "Icefield would hold 96 meals and 7 L."
    if each(true, false) { tab.click("Return it") } else { tab.double_click("Return it") }
    wait(1s)
    expect tab.is_visible(changed_since_opened) and is_waiting(ana, 5)
    press(tab, "Return it")
    expect ana.send(Server.entry_log.one(5)).review?.reason == "Recount it."
      and days_left(ana) == 18
  })
}

test "Return's dialog waits for the quartermaster's own Accept, which then stops nothing"
    with scenarios, test_tabs {
  on_5_march((quim, ana, _) => {
    count_toro_and_carry_there(ana)
    tab = quim.open_tab("/review")
    tab.set_network(each(:late_request(1500ms), :late_reply(1500ms), :lost_reply(1)))
    tab.click("Accept count 5")
    tab.click("Return load 6")
    expect tab.is_visible("Working out what that would leave…")
    wait(5s)
    expect tab.texts(css("dialog li"))[1] == "Toro would hold 28 meals and 1.25 L."
    tab.type("What's wrong with it?", "Recount it.")
    press(tab, "Return it")
    expect not is_waiting(ana, 6)
  })
}
