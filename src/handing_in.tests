import tasks
import test_tabs { BrowserTab, css }
import server/scenarios { anonymous, kill, start, wait }
import ./account { joined }
import ./entry_log
import ./main { play }
import ./sample { count_at, map_the_valley, tally_of }

test "a count can't be dated tomorrow until that has begun in Patagonia" with scenarios {
  play(() => {
    (_, ana) = (map_the_valley(), joined("ana"))
    wait(17h)  // It's now 02:00 on March 2 in UTC.
    expect count_at(ana, "Toro", "2027-03-02", 10, 1) fails e
      and e.message.starts_with("That day hasn't come yet.")
    wait(1h)
    expect count_at(ana, "Toro", "2027-03-02", 10, 1) == 1
  })
}

test "only its author can correct or withdraw a count, and only once" with scenarios {
  play(() => {
    (quim, ana) = (map_the_valley(), joined("ana"))
    number = count_at(ana, "Toro", "2027-02-27", 10, 1)
    correcting = Server.handing_in.correct(number, tally_of(ana, "Toro", "2027-02-27", 100, 1))
    withdrawing = Server.handing_in.withdraw(number)
    for other in [quim, joined("bo")] {
      expect other.send(correcting) fails e and e.message.starts_with("Only the person who")
      expect other.send(withdrawing) fails e and e.message.starts_with("Only the person who")
    }

    expect anonymous().send(withdrawing) fails e and e.kind is :signed_out
    expect ana.send(correcting) == 2
    expect ana.send(correcting) fails e and e.message == "You've already corrected that count."
    expect ana.send(Server.handing_in.withdraw(3)) fails e and e.kind is :not_found
  })
}

test "a count is handed in once, even if it's sent again after the server is killed"
    with scenarios {
  play(() => {
    (_, ana) = (map_the_valley(), joined("ana"))
    call = Server.handing_in.hand_in(tally_of(ana, "Toro", "2027-02-27", 10, 1))
    same_call = ana.with_header("idempotency-key", "first")
    expect same_call.send(call) == 1
    kill()
    start([])
    expect same_call.send(call) == 1
    expect ana.send(call) == 2
  })
}

test "of two corrections and an accept that are sent at once, just one works" with scenarios {
  play(() => {
    (quim, ana) = (map_the_valley(), joined("ana"))
    number = count_at(ana, "Toro", "2027-02-27", 10, 1)
    correcting = Server.handing_in.correct(number, tally_of(ana, "Toro", "2027-02-27", 12, 1))
    accepting = sample.accept_call(quim, number)
    quims_turn = each(0..3)
    simulate(only: [], () => {
      worked = tasks.map_index(3, i => {
        reply = if i == quims_turn { quim.post_call(accepting) } else { ana.post_call(correcting) }

        reply.status() == 200
      })

      expect worked.count(it => it) == 1
      statuses = ana.send(Server.entry_log.list()).map(it => it.status.name).join(" ")
      expect statuses == if worked[quims_turn] { "accepted" } else { "waiting corrected" }
    })
  })
}

// ## Through the page

fn fill_in(tab: BrowserTab) {
  tab.type("Camp", "Toro")
  tab.type("Counted on", "2027-02-27")
  tab.type("Meals", "48")
  tab.type("Stove fuel, in liters", "2.5")
}

test "a count is handed in once and listed, whatever the network does" with scenarios, test_tabs {
  play(() => {
    (_, tab) = (map_the_valley(), joined("ana").open_tab("/counts"))
    expect tab.is_visible("No counts or loads have been handed in yet.")
    tab.click("Hand in a count")
    fill_in(tab)
    tab.set_network(each(:ok, :lost_request(1), :lost_reply(1)))
    tab.click("Hand in")
    wait(45s)
    expect tab.address() == "/counts/1"
    tab.click("Counts")
    expect tab.texts(css("tbody tr")) == ["Toro 1 Feb 27, 2027 48 2.5 L ana Waiting"]
  })
}

test "each mistake in a count is explained, and what was typed stays" with scenarios, test_tabs {
  play(() => {
    (quim, tab) = (map_the_valley(), joined("ana").open_tab("/hand-in"))
    for (field, typed, message) in [
      ("Meals", "-1", "Enter a whole number from 0 to 100,000."),
      ("Stove fuel, in liters", "-0.5", "Enter from 0 to 100,000 liters."),
      ("Counted on", "2072-02-27", "That day hasn't come yet. Enter the day that you counted."),
    ] {
      fill_in(tab)
      tab.type(field, typed)
      tab.click("Hand in")
      expect tab.texts(css(".field-error")) == [message] and tab.value(field) == typed
    }

    expect quim.send(Server.entry_log.list()).is_empty()
    tab.click("It was today")
    expect tab.value("Counted on") == "2027-03-01"
  })
}

test "It was today enters the day on which it's pressed, even just after midnight"
    with scenarios, test_tabs {
  play(() => {
    (_, ana) = (map_the_valley(), joined("ana"))
    wait(17h + 59m + 40s)  // It's now 20 seconds to midnight in Patagonia.
    tab = ana.open_tab("/hand-in")
    wait(45s)
    tab.click("It was today")
    expect tab.value("Counted on") == "2027-03-02"
  })
}

test "a member reads why their count was returned, corrects it, and withdraws that"
    with scenarios, test_tabs {
  play(() => {
    (quim, ana) = (map_the_valley(), joined("ana"))
    sample.send_back(quim, count_at(ana, "Toro", "2027-02-27", 480, 2.5), "480?")
    expect not joined("bo").open_tab("/counts/1").is_visible("Correct")

    tab = ana.open_tab("/counts/1")
    expect tab.is_visible("Returned by quim: “480?”")
    tab.click("Correct")
    tab.type("Meals", "48")
    tab.click("Hand in")
    expect tab.address() == "/counts/2" and tab.is_visible("Waiting")
    expect tab.texts(css(".figures dd")) == ["48", "2.5 L", "Feb 27, 2027"]

    tab.click("Withdraw")
    tab.click("Withdraw it")
    expect tab.is_visible("Withdrawn")
    tab.click("no. 1")
    expect tab.is_visible("Corrected") and not tab.is_visible("Correct")
  })
}

test "thirty counts that arrive at once each get a number, and the log pages them"
    with scenarios, test_tabs {
  play(() => {
    members = [map_the_valley(), joined("ana"), joined("bo")]
    numbers = tasks.map_index(30, i => count_at(members[i % 3], "Toro", "2027-02-27", 10, 1))
    expect numbers.sorted() == List.filled_by(30, i => i + 1)

    tab = members[1].open_tab("/counts")
    expect tab.is_enabled("Toro, count 30") and tab.count(css("tbody tr")) == 25
    tab.click("Next page")
    expect tab.is_enabled("Toro, count 1") and tab.count(css("tbody tr")) == 5
  })
}

test "the count's form says that a count includes its own day's loads" with scenarios, test_tabs {
  sample.on_5_march((_, ana, _) => {
    expect ana.open_tab("/hand-in")
      .screen()
      .contains("A count is taken to include every load of its own day")
  })
}
