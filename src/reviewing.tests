import tasks
import test_tabs { css }
import server/scenarios { TestClient, anonymous }
import ./account { joined }
import ./counts
import ./handing_in
import ./main { play }
import ./review_page { begin_return }
import ./sample { count_at, map_the_valley, stock_the_valley }

fn numbers_in_use(member: TestClient) -> List<Int> {
  member.send(Server.counts.list()).filter(it => it.is_in_use).map(it => it.number)
}

test "an older count never replaces a newer one, unless that's returned" with scenarios {
  play(() => {
    (quim, ana) = (map_the_valley(), joined("ana"))
    newer = count_at(ana, "Toro", "2027-02-27", 10, 1)
    older = count_at(ana, "Toro", "2027-02-20", 80, 8)
    elsewhere = count_at(ana, "Piedra", "2027-02-01", 5, 5)
    expect numbers_in_use(ana).is_empty()
    for number in [newer, older, elsewhere] { sample.accept(quim, number) }
    expect numbers_in_use(ana) == [elsewhere, newer]

    sample.send_back(quim, newer, "That was Piedra's.")
    expect numbers_in_use(ana) == [elsewhere, older]
  })
}

test "a member can't accept or return a count, and a stranger can't see one" with scenarios {
  play(() => {
    (quim, ana) = (map_the_valley(), joined("ana"))
    number = count_at(ana, "Toro", "2027-02-27", 10, 1)
    refusal = "Only the quartermaster can"
    expect ana.send(sample.accept_call(quim, number)) fails e and e.message.starts_with(refusal)
    expect ana.send(sample.return_call(quim, number, "No")) fails e
      and e.message.starts_with(refusal)

    expect anonymous().send(Server.counts.one(number)) fails e and e.kind is :signed_out
  })
}

test "if a count is accepted and withdrawn at once, just one of them works" with scenarios {
  play(() => {
    (quim, ana) = (map_the_valley(), joined("ana"))
    number = count_at(ana, "Toro", "2027-02-27", 10, 1)
    race = [
      quim.new_call(sample.accept_call(quim, number)),
      ana.new_call(Server.handing_in.withdraw(number)),
    ]
    simulate(only: [], () => {
      worked = tasks.map_index(2, i => race[i].send().status() == 200)
      expect worked[0] != worked[1]
      expect ana.send(Server.counts.one(number)).is_in_use == worked[0]
    })
  })
}

// ## Through the page

test "the queue says what accepting each count would do" with scenarios, test_tabs {
  play(() => {
    (quim, ana) = (stock_the_valley(), joined("ana"))
    _ = count_at(ana, "Icefield", "2027-02-25", 29, 7)
    _ = count_at(ana, "Icefield", "2027-02-25", 108, 3)
    _ = count_at(ana, "Toro", "2027-02-10", 900, 90)
    _ = count_at(ana, "Toro", "2027-02-28", 30, 1)
    tab = quim.open_tab("/review")
    expect tab.texts(css(".waiting")) == ["4"]
    expect tab.texts(css(".forecast p")) == [
      "It would replace the count of Feb 21, 2027 (108 meals · 7.75 L).",
      "It would replace the count of Feb 21, 2027 (108 meals · 7.75 L).",
      "It wouldn't be used, as the count of Feb 28, 2027 (30 meals · 1.25 L) is newer.",
      "It would replace a count from the same day (30 meals · 1.25 L), as it was handed in later.",
    ]
    expect tab.texts(css(".forecast strong")) == [
      "Days left would go from 19 to 14.",
      "Days left would go from 19 to 13.",
      "Days left would stay at 19.",
      "Days left would stay at 19.",
    ]

    tab.click("Accept count 6")
    expect tab.is_visible(
      "It wouldn't be used, as a count from the same day (108 meals · 3 L) was handed in later."
    )
    for number in [5, 7, 8] { tab.click("Accept count {number}") }
    expect tab.is_visible("No counts or loads are waiting.") and tab.count(css(".waiting")) == 0
    tab.click("Outlook")
    expect tab.texts(css("h1")) == ["12 full days left"]  // The camps now hold 9.5 liters.
  })
}

test "a quartermaster returns a waiting count and an accepted one, and has to say why"
    with scenarios, test_tabs {
  play(() => {
    (quim, ana) = (stock_the_valley(), joined("ana"))
    number = count_at(ana, "Toro", "2027-03-01", 900, 1)
    expect ana.open_tab("/review").is_visible("Only the quartermaster can review counts and loads.")
    expect not ana.open_tab("/counts/4").is_visible("Return count 4")

    tab = quim.open_tab("/review")
    begin_return(tab, "Return count {number}", " ")
    tab.click("Return it")
    expect tab.is_visible("Say what's wrong, in up to 500 characters.")
    tab.type("What's wrong with it?", "900?")
    tab.click("Return it")
    expect ana.send(Server.counts.one(number)).review?.reason == "900?"

    tab.visit("/counts/4")
    begin_return(tab, "Return count 4", "Nobody went to the icefield.")
    tab.click("Return it")
    tab.click("Outlook")
    expect tab.texts(css("h1")) == ["9 full days left"]
  })
}
