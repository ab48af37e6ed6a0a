// Loads, through the page. The figures are from the valley in sample.tests.
import test_tabs { BrowserTab, css }
import server/scenarios
import ./counts
import ./loads { on_5_march }
import ./sample { camp_named, carry, count_at }

fn fill_in(tab: BrowserTab, from: Str, to: Str, day: Str, meals: Str, fuel: Str) {
  tab.type("From", from)
  tab.type("To", to)
  tab.type("Date", day)
  tab.type("Meals", meals)
  tab.type("Stove fuel, in liters", fuel)
}

test "a load is handed in from the outlook once, whatever the network does"
    with scenarios, test_tabs {
  on_5_march((_, ana, bo) => {
    tab = ana.open_tab("/")
    tab.click("Hand in a load")
    expect tab.value("Date") == ""
    fill_in(tab, "Icefield", "Río Blanco", "2027-03-02", "48", "4.5")
    tab.set_network(each(:ok, :lost_request(1), :lost_reply(1)))
    tab.click("Hand in")
    scenarios.wait(45s)
    expect tab.texts(css("h1")) == ["Load 5"] and tab.is_visible("Icefield to Río Blanco")
    expect tab.texts(css(".figures dd")) == ["48", "4.5 L", "Mar 2, 2027"]
    tab.click("Counts")
    expect tab.count(css("tbody tr")) == 5
    expect tab.texts(css("tbody tr"))[0]
      == "Icefield Carried to Río Blanco 5 Mar 2, 2027 48 4.5 L ana Waiting"

    tab.click("Outlook")
    expect tab.texts(css(".cautions li")).last() == "1 load is waiting for review."
    _ = count_at(bo, "Toro", "2027-03-05", 1, 1)
    tab.reload()
    expect tab.texts(css(".cautions li")).last() == "1 count and 1 load are waiting for review."
  })
}

test "a camp's screen starts a load from that camp, which may have been used up"
    with scenarios, test_tabs {
  on_5_march((_, ana, _) => {
    toro = camp_named(ana, "Toro").id
    tab = ana.open_tab("/camps/{toro}")
    tab.click("Hand in a load")
    expect tab.value("From") == toro
    tab.type("What happened", "Used up: eaten, burned or lost")
    tab.click("It was today")
    tab.type("Meals", "12")
    tab.type("Stove fuel, in liters", "0")
    tab.click("Hand in")
    expect tab.is_visible("Used up at Toro")
    expect ana.send(Server.counts.one(5)).tally
      == sample.load_of(ana, "Toro", none, "2027-03-05", 12, 0)

    tab.click("Hand in another")
    expect tab.texts(css("h1")) == ["Hand in a load"] and tab.value("Meals") == ""
  })
}

test "each mistake in a load is explained at its field" with scenarios, test_tabs {
  on_5_march((_, ana, _) => {
    tab = ana.open_tab("/hand-in/load")
    for (to, day, meals, message) in [
      ("Toro", "2027-03-02", "1", "Choose two different camps."),
      ("Piedra", "2027-03-02", "0", "A load needs some meals or some fuel."),
      ("Piedra", "2027-03-06", "1", "That day hasn't come yet. Enter the day that the load left."),
    ] {
      fill_in(tab, "Toro", to, day, meals, "0")
      tab.click("Hand in")
      expect tab.texts(css(".field-error")) == [message]
    }

    expect ana.send(Server.counts.list()).size == 4
  })
}

test "a member hears that their load was returned, corrects it, and withdraws that"
    with scenarios, test_tabs {
  on_5_march((quim, ana, _) => {
    sample.send_back(quim, carry(ana, "Icefield", "Toro", "2027-03-02", 48, 4.5), "Toro?")
    tab = ana.open_tab("/")
    expect tab.texts(css(".returned"))
      == ["Your load that left Icefield on Mar 2, 2027 was returned. See why"]
    tab.click("See why")
    tab.click("Correct")
    tab.type("To", "Piedra")
    tab.click("Hand in")
    expect ana.send(Server.counts.one(6)).tally
      == sample.load_of(ana, "Icefield", "Piedra", "2027-03-02", 48, 4.5)

    tab.click("Withdraw")
    expect tab.is_visible("Withdraw this load?")
    tab.click("Withdraw it")
    expect tab.is_visible("Withdrawn")
  })
}

test "the count's form says that a count includes its own day's loads" with scenarios, test_tabs {
  on_5_march((_, ana, _) => {
    expect ana.open_tab("/hand-in")
      .screen()
      .contains("A count is taken to include every load of its own day")
  })
}
