// When a press on the Review screen is stopped. The figures are from the valley in sample.tests.
import test_tabs { BrowserTab, css }
import server/scenarios { TestClient, wait }
import ./account { signed_in }
import ./counts
import ./handing_in
import ./review_page { ask, begin_return, press }
import ./sample {
  accept, balance_at, carry, carry_and_count_two, count_at, count_piedra_and_toro,
  count_toro_and_carry_there, days_left, is_waiting, on_5_march, statuses, use_up,
}

// ## A card's Accept

fn expect_one_stop_of_load_6(tab: BrowserTab, member: TestClient, days: (Int, Int)) {
  press(tab, "Accept count 5")
  expect not is_waiting(member, 5)
  press(tab, "Accept load 6")
  expect is_waiting(member, 6) and days_left(member) == days.0
  expect tab.screen().contains("has changed")
  press(tab, "Accept load 6")
  expect days_left(member) == days.1
}

test "the stop for someone else's review outlasts an Accept at the same camp"
    with scenarios, test_tabs {
  on_5_march((quim, ana, _) => {
    count_toro_and_carry_there(ana)
    _ = count_at(ana, "Icefield", "2027-03-05", 108, 7.75)
    tab = quim.open_tab("/review")
    accept(signed_in("admin"), 7)
    wait(3s)
    expect_one_stop_of_load_6(tab, ana, (19, 25))
  })
}

test "the stop for a packing up outlasts an Accept at the same camp" with scenarios, test_tabs {
  on_5_march((quim, ana, _) => {
    count_toro_and_carry_there(ana)
    tab = quim.open_tab("/review")
    sample.pack_up_icefield(signed_in("admin"))
    wait(3s)
    expect_one_stop_of_load_6(tab, ana, (9, 15))
  })
}

test "the stop for someone else's review outlasts a long wait and an Accept elsewhere"
    with scenarios, test_tabs {
  on_5_march((quim, ana, _) => {
    _ = count_at(ana, "Piedra", "2027-03-04", 66, 1.5)
    _ = carry(ana, "Icefield", "Toro", "2027-03-05", 48, 4.5)
    _ = count_at(ana, "Icefield", "2027-03-05", 108, 7.75)
    tab = quim.open_tab("/review")
    accept(signed_in("admin"), 7)
    wait(11m)
    expect_one_stop_of_load_6(tab, ana, (19, 25))
  })
}

test "an Accept in another tab counts as someone else's change" with scenarios, test_tabs {
  on_5_march((quim, ana, _) => {
    count_toro_and_carry_there(ana)
    (one, other) = (quim.open_tab("/review"), quim.open_tab("/review"))
    one.click("Accept count 5")
    wait(3s)
    press(other, "Accept load 6")
    expect other.is_visible(
      "A camp, or what it holds, has changed. See what accepting this one would do, and try again."
    )
    expect balance_at(ana, "Toro") == (28, 1.25)
    press(other, "Accept load 6")
    expect balance_at(ana, "Toro") == (76, 5.75) and days_left(ana) == 19
  })
}

test "a double press doesn't get past a stop" with scenarios, test_tabs {
  on_5_march((quim, ana, _) => {
    count_toro_and_carry_there(ana)
    tab = quim.open_tab("/review")
    accept(signed_in("admin"), 5)
    wait(3s)
    if each(true, false) {
      tab.double_click("Accept load 6")
    } else {
      for _ in 0..2 { tab.tap("Accept load 6") }
    }

    wait(1s)
    expect is_waiting(ana, 6)
    press(tab, "Accept load 6")
    expect not is_waiting(ana, 6)
  })
}

test "the quartermaster's own Accepts and Returns stop nothing" with scenarios, test_tabs {
  on_5_march((quim, ana, _) => {
    count_toro_and_carry_there(ana)
    _ = count_at(ana, "Piedra", "2027-03-04", 66, 1.5)
    _ = use_up(ana, "Toro", "2027-03-05", 12, 0.75)
    _ = count_at(ana, "Piedra", "2027-03-03", 1, 1)
    tab = quim.open_tab("/review")
    for button in ["Accept count 5", "Accept load 6", "Return count 9"] { tab.click(button) }
    tab.type("What's wrong with it?", "Too few")
    for button in ["Return it", "Accept all", "Accept them all"] { tab.click(button) }
    expect tab.is_visible("No counts or loads are waiting.")
    expect balance_at(ana, "Toro") == (64, 5) and days_left(ana) == 18
  })
}

test "an Accept that's pressed behind a slow one is only stopped if that changes its card"
    with scenarios, test_tabs {
  on_5_march((quim, ana, _) => {
    count_toro_and_carry_there(ana)
    _ = count_at(ana, "Icefield", "2027-03-04", 100, 7)
    (tab, is_load_next) = (quim.open_tab("/review"), each(true, false))
    tab.set_network(each(:late_request(1500ms), :late_reply(1500ms), :lost_reply(1)))
    tab.click("Accept count 5")
    tab.click(if is_load_next { "Accept load 6" } else { "Accept count 7" })
    wait(10s)
    expect is_waiting(ana, 6) and is_waiting(ana, 7) == is_load_next
    press(tab, "Accept load 6")
    expect not is_waiting(ana, 6)
  })
}

test "Accept all doesn't stop the Accept of a card that came too late for it"
    with scenarios, test_tabs {
  on_5_march((quim, ana, _) => {
    count_toro_and_carry_there(ana)
    tab = quim.open_tab("/review")
    tab.click("Accept all")
    tab.set_network(:late_request(1500ms))
    tab.click("Accept them all")
    _ = use_up(ana, "Toro", "2027-03-05", 12, 0.75)
    wait(5s)
    press(tab, "Accept load 7")
    expect balance_at(ana, "Toro") == (64, 5)
  })
}

test "a press that never reaches the server doesn't use up a stop" with scenarios, test_tabs {
  on_5_march((quim, ana, _) => {
    count_toro_and_carry_there(ana)
    tab = quim.open_tab("/review")
    accept(signed_in("admin"), 5)
    wait(3s)
    tab.set_network(:offline)
    tab.click("Accept load 6")
    wait(2m)
    tab.set_network(:ok)
    wait(1m)
    for is_stopped in [true, false] {
      press(tab, "Accept load 6")
      expect is_waiting(ana, 6) == is_stopped
    }
  })
}

// ## Return

test "a Return's stop outlasts a long wait and another Return" with scenarios, test_tabs {
  on_5_march((quim, ana, _) => {
    for camp in ["Piedra", "Icefield"] { _ = count_at(ana, camp, "2027-03-04", 66, 1.5) }
    tab = quim.open_tab("/review")
    sample.pack_up_icefield(signed_in("admin"))
    wait(each(3s, 11m))
    for number in [5, 6] {
      begin_return(tab, "Return count {number}", "Recount it.")
      press(tab, "Return it")
    }

    expect not is_waiting(ana, 5) and is_waiting(ana, 6)
    expect tab.screen().contains("this has changed since you saw it")
    press(tab, "Return it")
    expect not is_waiting(ana, 6)
  })
}

const changed_since_opened =
  "That wasn't saved, because this has changed since you opened it. Please check it and try again."

test "a Return is stopped once if its dialog is redrawn, and keeps the reason"
    with scenarios, test_tabs {
  on_5_march((quim, ana, _) => {
    _ = carry(ana, "Icefield", "Río Blanco", "2027-03-02", 48, 4.5)
    _ = use_up(ana, "Icefield", "2027-03-03", 12, 0.75)
    tab = quim.open_tab("/review")
    tab.click("Return load 5")
    expect tab.texts(css("dialog li"))
      == ["Icefield would hold 108 meals and 7.75 L.", "Río Blanco would hold 50 meals and 4 L."]
    tab.type("What's wrong with it?", "Recount it.")
    accept(signed_in("admin"), 6)
    wait(3s)
    expect tab.texts(css("dialog li"))[0] == "Icefield would hold 96 meals and 7 L."
    if each(true, false) { tab.click("Return it") } else { tab.double_click("Return it") }
    wait(1s)
    expect tab.is_visible(changed_since_opened) and is_waiting(ana, 5)
    press(tab, "Return it")
    expect ana.send(Server.counts.one(5)).review?.reason == "Recount it." and days_left(ana) == 18
  })
}

test "Return's dialog waits for the quartermaster's own Accept, which then stops nothing"
    with scenarios, test_tabs {
  on_5_march((quim, ana, _) => {
    count_toro_and_carry_there(ana)
    tab = quim.open_tab("/review")
    tab.set_network(each(:late_request(1500ms), :late_reply(1500ms), :lost_reply(1)))
    tab.click("Accept count 5")
    tab.click("Return load 6")
    expect tab.is_visible("Working out what that would leave…")
    wait(5s)
    expect tab.texts(css("dialog li"))[1] == "Toro would hold 28 meals and 1.25 L."
    tab.type("What's wrong with it?", "Recount it.")
    press(tab, "Return it")
    expect not is_waiting(ana, 6)
  })
}

// ## Accept all

// Asks, says yes, and returns whether any were accepted.
fn gets_through(tab: BrowserTab, member: TestClient) -> Bool {
  before = statuses(member)
  _ = ask(tab)
  press(tab, "Accept them all")
  statuses(member) != before
}

fn expect_one_stop_of_all(tab: BrowserTab, member: TestClient) {
  expect not gets_through(tab, member) and days_left(member) == 19
  expect tab.screen().contains("this has changed since you opened it")
  expect gets_through(tab, member) and days_left(member) == 184
}

test "Accept all is stopped by a change that hid the button for a while" with scenarios, test_tabs {
  on_5_march((quim, _, bo) => {
    count_piedra_and_toro(bo)
    tab = quim.open_tab("/review")
    bo.send(Server.handing_in.withdraw(6))
    wait(5s)
    expect not tab.is_visible("Accept all")
    _ = count_at(bo, "Toro", "2027-03-04", 2800, 125)
    wait(3s)
    expect_one_stop_of_all(tab, bo)
  })
}

test "Accept all's stop outlasts a long wait and a card's Accept" with scenarios, test_tabs {
  on_5_march((quim, ana, bo) => {
    carry_and_count_two(ana, bo)
    tab = quim.open_tab("/review")
    _ = sample.correct(bo, 7, "Toro", "2027-03-04", 2800, 125)
    wait(11m)
    press(tab, "Accept load 5")
    expect_one_stop_of_all(tab, bo)
  })
}

test "Accept all is stopped by a change that came with the answer to a card's Accept"
    with scenarios, test_tabs {
  on_5_march((quim, ana, bo) => {
    carry_and_count_two(ana, bo)
    tab = quim.open_tab("/review")
    tab.set_network(:late_request(2s))
    tab.click("Accept load 5")
    _ = sample.correct(bo, 7, "Toro", "2027-03-04", 2800, 125)
    wait(5s)
    expect_one_stop_of_all(tab, bo)
  })
}

test "Accept all's stop lasts until one goes through, or the quartermaster leaves Review"
    with scenarios, test_tabs {
  on_5_march((quim, _, bo) => {
    count_piedra_and_toro(bo)
    (tab, ending) = (quim.open_tab("/review"), each("singly", "all", "leaves"))
    if ending == "all" {
      expect gets_through(tab, bo)
    } else {
      for number in [5, 6] { press(tab, "Accept count {number}") }
    }

    if ending == "leaves" {
      for link in ["Counts", "Review"] { press(tab, link) }
    }

    for camp in ["Piedra", "Toro"] {
      _ = count_at(bo, camp, "2027-03-05", 1, 1)
      wait(3s)
    }

    expect gets_through(tab, bo) == (ending != "singly")
  })
}

test "Accept all isn't stopped by the quartermaster's own Accept that's still on its way"
    with scenarios, test_tabs {
  on_5_march((quim, ana, bo) => {
    count_piedra_and_toro(bo)
    _ = carry(ana, "Icefield", "Toro", "2027-03-05", 48, 4.5)
    tab = quim.open_tab("/review")
    tab.set_network(each(:late_request(1500ms), :late_reply(1500ms), :lost_reply(1)))
    tab.click("Accept load 7")
    tab.click("Accept all")
    wait(5s)
    expect tab.is_visible("Accept 2 counts?")
    press(tab, "Accept them all")
    expect balance_at(ana, "Toro") == (76, 5.75)
  })
}

test "a question that can't be asked says why, and can be tried again" with scenarios, test_tabs {
  on_5_march((quim, _, bo) => {
    count_piedra_and_toro(bo)
    _ = count_at(bo, "Icefield", "2027-03-04", 1, 1)
    tab = quim.open_tab("/review")
    tab.set_network(:late_request(1s), only: "if_all_accepted")
    tab.click("Accept all")
    bo.send(Server.handing_in.withdraw(7))
    wait(3s)
    expect tab.is_visible("Nothing was accepted, as count 7 has since been withdrawn.")
    press(tab, "Accept all")
    expect tab.is_visible("Accept 2 counts?")
  })
}

const same_day_warning =
  "Icefield's count of Mar 2, 2027 is taken to include load 5, from the same day."

// Counts 7 and 8 wait. Count 7 shares its day with load 5, but isn't used while count 6 stands.
fn hide_a_same_day_count(quim: TestClient, ana: TestClient) {
  accept(quim, carry(ana, "Icefield", "Río Blanco", "2027-03-02", 48, 4.5))
  accept(quim, count_at(ana, "Icefield", "2027-03-03", 60, 3.25))
  _ = count_at(ana, "Icefield", "2027-03-02", 108, 7.75)
  _ = count_at(ana, "Piedra", "2027-03-04", 66, 1.5)
}

test "a warning that comes before Accept all is pressed is in the question, and stops nothing"
    with scenarios, test_tabs {
  on_5_march((quim, ana, _) => {
    hide_a_same_day_count(quim, ana)
    tab = quim.open_tab("/review")
    expect not tab.screen().contains("is taken to include")
    sample.send_back(signed_in("admin"), 6, "Recount it.")
    wait(3s)
    press(tab, "Accept all")
    expect tab.texts(css("dialog :is(p, strong)"))
      == [same_day_warning, "Days left would go from 19 to 25."]
    press(tab, "Accept them all")
    expect days_left(ana) == 25
  })
}

test "a warning that comes while the question is open stops Accept all" with scenarios, test_tabs {
  on_5_march((quim, ana, _) => {
    hide_a_same_day_count(quim, ana)
    tab = quim.open_tab("/review")
    press(tab, "Accept all")
    expect tab.texts(css("dialog :is(p, strong)")) == ["Days left would stay at 19."]
    sample.send_back(signed_in("admin"), 6, "Recount it.")
    wait(3s)
    press(tab, "Accept them all")
    expect tab.is_visible(
      "A camp, or what it holds, has changed. See what accepting them all would do, and try again."
    )
    expect is_waiting(ana, 7) and is_waiting(ana, 8) and days_left(ana) == 19
  })
}
