// Who may accept an entry. stops/ has the tests of when an Accept is stopped.
import tasks
import server/scenarios { anonymous }
import ./account { joined }
import ./entry_log
import ./handing_in
import ./main { play }
import ./sample { count_at, map_the_valley }

test "a member can't accept or return a count, and a stranger can't see one" with scenarios {
  play(() => {
    (quim, ana) = (map_the_valley(), joined("ana"))
    number = count_at(ana, "Toro", "2027-02-27", 10, 1)
    refusal = "Only the quartermaster can"
    expect ana.send(sample.accept_call(quim, number)) fails e and e.message.starts_with(refusal)
    expect ana.send(sample.return_call(quim, number, "No")) fails e
      and e.message.starts_with(refusal)

    expect anonymous().send(Server.entry_log.one(number)) fails e and e.kind is :signed_out
  })
}

test "if a count is accepted and withdrawn at once, just one of them works" with scenarios {
  play(() => {
    (quim, ana) = (map_the_valley(), joined("ana"))
    number = count_at(ana, "Toro", "2027-02-27", 10, 1)
    race = [
      quim.new_call(sample.accept_call(quim, number)),
      ana.new_call(Server.handing_in.withdraw(number)),
    ]
    simulate(only: [], () => {
      worked = tasks.map_index(2, i => race[i].send().status() == 200)
      expect worked[0] != worked[1]
      expect ana.send(Server.entry_log.one(number)).is_in_use == worked[0]
    })
  })
}
