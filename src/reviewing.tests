import tasks
import server/scenarios { TestClient, anonymous }
import ./account { joined }
import ./counts
import ./handing_in
import ./main { play }
import ./sample { count_at, map_the_valley, tally_of }

fn numbers_in_use(member: TestClient) -> List<Int> {
  member.send(Server.counts.list()).filter(it => it.is_in_use).map(it => it.number)
}

test "an older count never replaces a newer one, unless that's returned" with scenarios {
  play(() => {
    (quim, ana) = (map_the_valley(), joined("ana"))
    newer = count_at(ana, "Toro", "2027-02-27", 10, 1)
    older = count_at(ana, "Toro", "2027-02-20", 80, 8)
    elsewhere = count_at(ana, "Piedra", "2027-02-01", 5, 5)
    expect numbers_in_use(ana).is_empty()
    for number in [newer, older, elsewhere] { quim.send(Server.reviewing.accept(number)) }
    expect numbers_in_use(ana) == [elsewhere, newer]

    quim.send(Server.reviewing.send_back(newer, true, "That was Piedra's."))
    expect numbers_in_use(ana) == [elsewhere, older]
  })
}

test "a decision from a screen that's out of date is refused, and says why" with scenarios {
  play(() => {
    (quim, ana) = (map_the_valley(), joined("ana"))
    first = count_at(ana, "Toro", "2027-02-27", 80, 1)
    second =
      ana.send(Server.handing_in.correct(first, tally_of(ana, "Toro", "2027-02-27", 8000, 1)))
    expect quim.send(Server.reviewing.accept(first)) fails e
      and e.message.contains("since corrected")

    quim.send(Server.reviewing.accept(second))
    expect quim.send(Server.reviewing.send_back(second, false, "Too many")) fails e
      and e.message == "That count has already been accepted."
    expect ana.send(Server.handing_in.withdraw(second)) fails e
      and e.message.starts_with("That count has been accepted.")
  })
}

test "a member can't accept or return a count, and a stranger can't see one" with scenarios {
  play(() => {
    (_, ana) = (map_the_valley(), joined("ana"))
    number = count_at(ana, "Toro", "2027-02-27", 10, 1)
    for call in [Server.reviewing.accept(number), Server.reviewing.send_back(number, false, "No")] {
      expect ana.send(call) fails e and e.message.starts_with("Only the quartermaster can")
    }

    expect anonymous().send(Server.counts.one(number)) fails e and e.kind is :signed_out
  })
}

test "if a count is accepted and withdrawn at once, just one of them works" with scenarios {
  play(() => {
    (quim, ana) = (map_the_valley(), joined("ana"))
    number = count_at(ana, "Toro", "2027-02-27", 10, 1)
    race = [(quim, Server.reviewing.accept(number)), (ana, Server.handing_in.withdraw(number))]
    simulate(only: [], () => {
      worked = tasks.map_index(2, i => race[i].0.post_call(race[i].1).status() == 200)
      expect worked[0] != worked[1]
      expect ana.send(Server.counts.one(number)).is_in_use == worked[0]
    })
  })
}
