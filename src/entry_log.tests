// The log, with its search and its Camp filter. The valley is the one in sample.tests.
import test_tabs { BrowserTab, css }
import server/scenarios { wait }
import ./sample { accept, carry, on_5_march, use_up }

test "a load is in the log once, and in the log of each of its camps" with scenarios {
  on_5_march((_, ana, _) => {
    expect carry(ana, "Icefield", "Río Blanco", "2027-03-02", 48, 0) == 5
    expect use_up(ana, "Toro", "2027-03-05", 0, 0.01) == 6
    log = ana.send(Server.entry_log.list())
    expect log.map(it => it.number) == [6, 5, 4, 3, 2, 1]
    expect log[1].camp == "Icefield" and log[1].destination == "Río Blanco"
    for (camp, numbers) in [("Icefield", [5, 4]), ("Río Blanco", [5, 1]), ("Toro", [6, 3])] {
      history = ana.send(Server.entry_log.at_camp(sample.camp_named(ana, camp).id))
      expect history.map(it => it.number) == numbers
    }
  })
}

// From the top of the table down.
fn numbers_in(tab: BrowserTab) -> List<Int> {
  tab.texts(css("tbody td.wide-only")).map(it => it.to_int() else panic("not a number"))
}

fn search(tab: BrowserTab, words: Str) -> List<Int> {
  tab.type("Search", words)
  wait(1s)
  numbers_in(tab)
}

// The filter has to be open.
fn toggle_camp(tab: BrowserTab, name: Str) -> List<Int> {
  tab.click(test_tabs.role(:checkbox, name: name))
  numbers_in(tab)
}

test "the log finds a load by either camp, and by what became of it" with scenarios, test_tabs {
  on_5_march((quim, ana, _) => {
    accept(quim, carry(ana, "Icefield", "Río Blanco", "2027-03-02", 48, 4.5))
    accept(quim, use_up(ana, "Toro", "2027-03-03", 12, 0.75))
    tab = ana.open_tab("/counts")
    expect search(tab, "Río Blanco") == [5, 1] and search(tab, "Icefield") == [5, 4]
    expect search(tab, "Carried") == [5] and search(tab, "Used up") == [6]
    expect search(tab, "") == [6, 5, 4, 3, 2, 1]

    tab.click("Filter by Camp")
    expect toggle_camp(tab, "Río Blanco") == [5, 1]
    expect toggle_camp(tab, "Icefield") == [5, 4, 1]
    expect toggle_camp(tab, "Río Blanco") == [5, 4]
  })
}

test "the log sorts a load by the camp that it left" with scenarios, test_tabs {
  on_5_march((_, ana, _) => {
    for to in ["Icefield", "Río Blanco"] { _ = carry(ana, "Toro", to, "2027-03-02", 1, 0) }
    tab = ana.open_tab("/counts")
    tab.click("Camp")
    expect numbers_in(tab) == [4, 2, 1, 6, 5, 3]
  })
}

const valley: List<Text> = ["Río Blanco", "Piedra", "Toro", "Icefield"]

type CampNumber = Int where 0 <= it < 4

// A load whose two camps are the same was used up there.
test "a row is found by all that it shows, and a camp's filter lists what that camp's screen does" (
  loads: [(CampNumber, CampNumber); 3],
  chosen: CampNumber,
  looked_for: CampNumber,
) with scenarios, test_tabs {
  set_time_limit(2m)
  on_5_march((_, ana, _) => {
    for (from, to) in loads {
      _ = if from == to {
        use_up(ana, valley[from], "2027-03-02", 12, 0.75)
      } else {
        carry(ana, valley[from], valley[to], "2027-03-02", 48, 4.5)
      }
    }

    tab = ana.open_tab("/counts")
    (number, row) = (numbers_in(tab)[looked_for], tab.texts(css("tbody tr"))[looked_for])

    // The search doesn't know the unit that's drawn after the fuel.
    tab.paste("Search", row.replace(" L ", " "))
    wait(1s)
    expect numbers_in(tab).has(number)

    _ = search(tab, "")
    tab.click("Filter by Camp")
    at_camp = ana.send(Server.entry_log.at_camp(sample.camp_named(ana, valley[chosen]).id))
    expect toggle_camp(tab, valley[chosen]) == at_camp.map(it => it.number).sorted().reversed()
  })
}
