// When Accept all is stopped. The figures are from the valley in sample.tests.
import test_tabs { BrowserTab, css }
import server/scenarios { TestClient, wait }
import ../account { signed_in }
import ../entry { Status }
import ../handing_in
import ../review_page { ask, begin_return, changed_since_opened, press }
import ../sample {
  accept, accept_all_call, balance_at, carry, carry_and_count_two, count_at, count_piedra_and_toro,
  days_left, is_waiting, on_5_march, statuses,
}

// ## By a change at one of its camps

test "Accept all is stopped by a review or a packing up at one of its camps, and not by one elsewhere"
    with scenarios {
  on_5_march((quim, ana, _) => {
    _ = carry(ana, "Icefield", "Río Blanco", "2027-03-02", 48, 4.5)
    _ = count_at(ana, "Toro", "2027-02-10", 900, 90)
    late = accept_all_call(quim)

    // These are the counts in use at Río Blanco, Piedra, Toro and Icefield.
    returned = each(some(1), some(2), some(3), some(4), none)
    if returned is some(number) {
      sample.send_back(signed_in("admin"), number, "Recount it.")
    } else {
      sample.pack_up_icefield(signed_in("admin"))
    }

    if returned == 2 {
      _ = quim.send(late)
      expect statuses(ana) == [:accepted, :accepted]
    } else {
      expect quim.send(late) fails e and e.code == "changed_elsewhere"
      expect statuses(ana) == [:waiting, :waiting]
    }
  })
}

test "Accept all is stopped if its question is out of date, and can be pressed again"
    with scenarios, test_tabs {
  on_5_march((quim, ana, _) => {
    _ = count_at(ana, "Toro", "2027-02-10", 900, 90)
    _ = count_at(ana, "Piedra", "2027-03-04", 66, 1.5)
    tab = quim.open_tab("/review")
    expect ask(tab).last() == "Days left would stay at 19."
    sample.send_back(signed_in("admin"), 3, "That was Piedra's.")
    wait(5s)
    tab.click("Accept them all")
    expect statuses(ana) == [:waiting, :waiting]
    expect tab.screen().contains("See what accepting them all would do, and try again.")

    expect ask(tab).last() == "Days left would go from 17 to 93."
    tab.click("Accept them all")
    expect days_left(ana) == 93
  })
}

const same_day_warning =
  "Icefield's count of Mar 2, 2027 is taken to include load 5, from the same day."

// Counts 7 and 8 wait. Count 7 shares its day with load 5, but isn't used while count 6 stands.
fn hide_a_same_day_count(quim: TestClient, ana: TestClient) {
  accept(quim, carry(ana, "Icefield", "Río Blanco", "2027-03-02", 48, 4.5))
  accept(quim, count_at(ana, "Icefield", "2027-03-03", 60, 3.25))
  _ = count_at(ana, "Icefield", "2027-03-02", 108, 7.75)
  _ = count_at(ana, "Piedra", "2027-03-04", 66, 1.5)
}

test "a warning that comes before Accept all is pressed is in the question, and stops nothing"
    with scenarios, test_tabs {
  on_5_march((quim, ana, _) => {
    hide_a_same_day_count(quim, ana)
    tab = quim.open_tab("/review")
    expect not tab.screen().contains("is taken to include")
    sample.send_back(signed_in("admin"), 6, "Recount it.")
    wait(3s)
    press(tab, "Accept all")
    expect tab.texts(css("dialog :is(p, strong)"))
      == [same_day_warning, "Days left would go from 19 to 25."]
    press(tab, "Accept them all")
    expect days_left(ana) == 25
  })
}

test "a warning that comes while the question is open stops Accept all" with scenarios, test_tabs {
  on_5_march((quim, ana, _) => {
    hide_a_same_day_count(quim, ana)
    tab = quim.open_tab("/review")
    press(tab, "Accept all")
    expect tab.texts(css("dialog :is(p, strong)")) == ["Days left would stay at 19."]
    sample.send_back(signed_in("admin"), 6, "Recount it.")
    wait(3s)
    press(tab, "Accept them all")
    expect tab.is_visible(
      "A camp, or what it holds, has changed. See what accepting them all would do, and try again."
    )
    expect is_waiting(ana, 7) and is_waiting(ana, 8) and days_left(ana) == 19
  })
}

// ## By a change in which cards there are

test "a card that may not have been read isn't accepted by the next Accept all"
    with scenarios, test_tabs {
  on_5_march((quim, ana, bo) => {
    carry_and_count_two(ana, bo)
    tab = quim.open_tab("/review")
    (is_asked, is_correction) = (each(false, true), each(false, true))
    if is_asked { _ = ask(tab) }
    _ = if is_correction {
      sample.correct(bo, 7, "Toro", "2027-03-04", 2800, 1.25)
    } else {
      count_at(bo, "Toro", "2027-03-05", 2800, 1.25)
    }

    wait(5s)
    if not is_asked { _ = ask(tab) }
    tab.click("Accept them all")
    expect not statuses(ana).has(:accepted) and tab.count(css("dialog")) == 0
    expect tab.is_visible(changed_since_opened)

    expect ask(tab)[0] == "Accept {if is_correction { 2 } else { 3 }} counts and 1 load?"
    tab.click("Accept them all")
    expect balance_at(ana, "Toro") == (2800, 1.25)
  })
}

test "a quartermaster whose Accept all is overtaken by a withdrawal is told so, though the button has gone"
    with scenarios, test_tabs {
  on_5_march((quim, ana, bo) => {
    for camp in ["Piedra", "Toro"] { _ = count_at(bo, camp, "2027-03-04", 28, 1.25) }
    tab = quim.open_tab("/review")
    _ = ask(tab)
    tab.set_network(:late_request(2s))
    tab.click("Accept them all")
    tab.set_network(:ok)
    bo.send(Server.handing_in.withdraw(6))
    wait(4s)
    expect tab.is_visible("Nothing was accepted, as count 6 has since been withdrawn.")
    expect statuses(ana) == [:waiting, :withdrawn] and not tab.is_visible("Accept all")
  })
}

// Asks, says yes, and returns whether any were accepted.
fn gets_through(tab: BrowserTab, member: TestClient) -> Bool {
  before = statuses(member)
  _ = ask(tab)
  press(tab, "Accept them all")
  statuses(member) != before
}

fn expect_one_stop_of_all(tab: BrowserTab, member: TestClient) {
  expect not gets_through(tab, member) and days_left(member) == 19
  expect tab.is_visible(changed_since_opened)
  expect gets_through(tab, member) and days_left(member) == 184
}

test "Accept all is stopped by a change that hid the button for a while" with scenarios, test_tabs {
  on_5_march((quim, _, bo) => {
    count_piedra_and_toro(bo)
    tab = quim.open_tab("/review")
    bo.send(Server.handing_in.withdraw(6))
    wait(5s)
    expect not tab.is_visible("Accept all")
    _ = count_at(bo, "Toro", "2027-03-04", 2800, 125)
    wait(3s)
    expect_one_stop_of_all(tab, bo)
  })
}

test "Accept all's stop outlasts a long wait and a card's Accept" with scenarios, test_tabs {
  on_5_march((quim, ana, bo) => {
    carry_and_count_two(ana, bo)
    tab = quim.open_tab("/review")
    _ = sample.correct(bo, 7, "Toro", "2027-03-04", 2800, 125)
    wait(11m)
    press(tab, "Accept load 5")
    expect_one_stop_of_all(tab, bo)
  })
}

test "Accept all is stopped by a change that came with the answer to a card's Accept"
    with scenarios, test_tabs {
  on_5_march((quim, ana, bo) => {
    carry_and_count_two(ana, bo)
    tab = quim.open_tab("/review")
    tab.set_network(:late_request(2s))
    tab.click("Accept load 5")
    _ = sample.correct(bo, 7, "Toro", "2027-03-04", 2800, 125)
    wait(5s)
    expect_one_stop_of_all(tab, bo)
  })
}

test "Accept all's stop lasts until one goes through, or the quartermaster leaves Review"
    with scenarios, test_tabs {
  on_5_march((quim, _, bo) => {
    count_piedra_and_toro(bo)
    (tab, ending) = (quim.open_tab("/review"), each("singly", "all", "leaves"))
    if ending == "all" {
      expect gets_through(tab, bo)
    } else {
      for number in [5, 6] { press(tab, "Accept count {number}") }
    }

    if ending == "leaves" {
      for link in ["Counts", "Review"] { press(tab, link) }
    }

    for camp in ["Piedra", "Toro"] {
      _ = count_at(bo, camp, "2027-03-05", 1, 1)
      wait(3s)
    }

    expect gets_through(tab, bo) == (ending != "singly")
  })
}

// ## The quartermaster's own reviews

test "the quartermaster's own Accept or Return doesn't stop Accept all" with scenarios, test_tabs {
  on_5_march((quim, ana, bo) => {
    carry_and_count_two(ana, bo)
    tab = quim.open_tab("/review")
    status = each(Status.accepted, Status.returned)
    if status is :accepted {
      tab.click("Accept load 5")
    } else {
      begin_return(tab, "Return load 5", "We never took it.")
      tab.click("Return it")
    }

    wait(5s)
    expect ask(tab)[0] == "Accept 2 counts?"
    tab.click("Accept them all")
    expect statuses(ana) == [status, :accepted, :accepted]
  })
}

test "Accept all isn't stopped by the quartermaster's own Accept that's still on its way"
    with scenarios, test_tabs {
  on_5_march((quim, ana, bo) => {
    count_piedra_and_toro(bo)
    _ = carry(ana, "Icefield", "Toro", "2027-03-05", 48, 4.5)
    tab = quim.open_tab("/review")
    tab.set_network(each(:late_request(1500ms), :late_reply(1500ms), :lost_reply(1)))
    tab.click("Accept load 7")
    tab.click("Accept all")
    wait(5s)
    expect tab.is_visible("Accept 2 counts?")
    press(tab, "Accept them all")
    expect balance_at(ana, "Toro") == (76, 5.75)
  })
}
