// Dialogs on screens that are too short for them. The valley is the one in sample.tests.
import test_tabs { BrowserTab, css }
import server/scenarios { TestClient }
import ./camps
import ./sample { carry, count_at, on_5_march }

const phones = [(375, 667), (375, 553), (844, 390)]

// Whether all of it shows, within the dialog's own box and the window's.
fn is_in_sight(tab: BrowserTab, target: Str, window_height: Int) -> Bool {
  (box, frame) = (tab.bounding_box(target), tab.bounding_box(css("dialog")))
  box.y >= max(frame.y, 0.0)
    and box.y + box.height <= min(frame.y + frame.height, F64(window_height))
}

fn hand_in_thirteen(quim: TestClient, ana: TestClient) {
  for _ in 0..3 {
    _ = carry(ana, "Icefield", "Río Blanco", "2027-03-02", 48, 1)
  }

  for _ in 0..2 {
    _ = count_at(ana, "Piedra", "2027-03-04", 66, 1.5)
    _ = count_at(ana, "Toro", "2027-03-04", 28, 1.25)
  }

  for name in [
    "Laguna Torre", "Poincenot", "De Agostini", "Paso Huemul", "Lago Eléctrico", "Bahía Túnel",
  ] {
    _ = quim.send(Server.camps.add(camps.Details { name }))
    _ = count_at(ana, name, "2027-03-04", 120, 10.25)
  }
}

test "a long question opens at its heading, and scrolls down to its shortfall and its buttons"
    with scenarios, test_tabs {
  set_time_limit(2m)
  on_5_march((quim, ana, _) => {
    hand_in_thirteen(quim, ana)
    ((width, height), is_touch) = (phones[each(0..3)], each(true, false))
    quim.open_tab("/counts", browser: "phone").close()  // This signs that browser in.
    tab = test_tabs.open_blank_tab(browser: "phone")
    if is_touch { tab.add_touch_screen() }
    tab.resize(width, height)
    tab.visit("/review")
    if is_touch { tab.tap("Accept all") } else { tab.click("Accept all") }
    expect is_in_sight(tab, css("dialog h2", text: "Accept 10 counts and 3 loads?"), height)

    var unseen: List<Text> = [
      css("dialog b", text: "It would be short by 36 meals."),
      "Cancel",
      "Accept them all",
    ]
    for _ in 0..12 {
      unseen.retain(target => not is_in_sight(tab, target, height))
      if unseen.is_empty() { break }
      if is_touch {
        tab.finger_down(css("dialog"), 100.0, 250.0)
        tab.finger_move(css("dialog"), 100.0, 150.0)
        tab.finger_up()
      } else {
        tab.scroll_by(css("dialog"), 0.0, 100.0)
      }

      scenarios.wait(1s)
    }

    expect unseen.is_empty()
  })
}

// An address, and the presses that open one of its dialogs.
fn ways_to_dialogs(quim: TestClient) -> List<(Text, List<Text>)> {
  lago = "/camps/{sample.camp_named(quim, "Lago").id}"
  [
    ("/review", ["Accept all"]),
    ("/review", ["Return load 6"]),
    ("/counts/4", ["Return count 4"]),
    ("/counts/6", ["Withdraw"]),
    ("/", ["Change daily needs"]),
    ("/camps", ["Add a camp"]),
    (lago, ["Edit"]),
    (lago, ["Make this base"]),
    (lago, ["Pack up"]),
    ("/routes", ["Add a route"]),
    ("/routes", ["More for Paso Marconi", "Edit"]),
    ("/routes", ["More for Paso Marconi", "Remove"]),
  ]
}

test "every dialog opens at its heading, even on a phone that's on its side"
    with scenarios, test_tabs {
  set_time_limit(3m)
  on_5_march((quim, ana, _) => {
    // These give the dialogs shortfalls to tell of.
    sample.add_lago(quim)
    sample.accept(quim, sample.use_up(ana, "Lago", "2027-03-02", 500, 50))
    _ = carry(quim, "Lago", "Icefield", "2027-03-02", 48, 1)
    sample.accept(quim, sample.use_up(ana, "Icefield", "2027-03-02", 500, 50))
    hand_in_thirteen(quim, ana)

    tab = quim.open_tab("/counts")
    tab.resize(844, 390)
    var out_of_sight = List<Text>()
    for (address, presses) in ways_to_dialogs(quim) {
      tab.visit(address)
      for button in presses { tab.click(button) }
      if not is_in_sight(tab, css("dialog h2"), 390) { out_of_sight.push(presses.join(", ")) }
    }

    expect out_of_sight == []
  })
}
