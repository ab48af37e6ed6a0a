// Loads, from handing in to the figures. The figures are from the valley in sample.tests.
import server/scenarios { TestClient, day }
import ./account { joined }
import ./counts
import ./entry { Tally }
import ./handing_in
import ./main { play }
import ./sample { carry, load_of, use_up }

// Plays a scene in the valley on 5 March, with Quim, Ana and Bo.
pub fn on_5_march(scene: fn(TestClient, TestClient, TestClient)) {
  play(() => {
    (quim, ana, bo) = (sample.stock_the_valley(), joined("ana"), joined("bo"))
    scenarios.move_clock(day * 4)
    scene(quim, ana, bo)
  })
}

test "a load is in the log once, and in the log of each of its camps" with scenarios {
  on_5_march((_, ana, _) => {
    expect carry(ana, "Icefield", "Río Blanco", "2027-03-02", 48, 0) == 5
    expect use_up(ana, "Toro", "2027-03-05", 0, 0.01) == 6
    log = ana.send(Server.counts.list())
    expect log.map(it => it.number) == [6, 5, 4, 3, 2, 1]
    expect log[1].camp == "Icefield" and log[1].destination == "Río Blanco"
    for (camp, numbers) in [("Icefield", [5, 4]), ("Río Blanco", [5, 1]), ("Toro", [6, 3])] {
      history = ana.send(Server.counts.at_camp(sample.camp_named(ana, camp).id))
      expect history.map(it => it.number) == numbers
    }
  })
}

test "a load that can't be right is refused with a reason, as a correction too" with scenarios {
  on_5_march((quim, ana, _) => {
    number = carry(ana, "Piedra", "Toro", "2027-03-02", 1, 1)
    sample.pack_up_icefield(quim)
    log = ana.send(Server.counts.list())
    for (load, reason) in [
      (load_of(ana, "Toro", "Toro", "2027-03-02", 1, 1), "Choose two different camps."),
      (load_of(ana, "Toro", "Piedra", "2027-03-02", 0, 0), "A load needs some meals or some fuel."),
      (load_of(ana, "Toro", none, "2027-03-02", 0, 0), "A load needs some meals or some fuel."),
      (
        load_of(ana, "Toro", none, "2027-03-06", 1, 1),
        "That day hasn't come yet. Enter the day that the load left.",
      ),
      (load_of(ana, "Toro", "Icefield", "2027-03-02", 1, 1), "That camp has been packed up."),
      (load_of(ana, "Icefield", "Toro", "2027-03-02", 1, 1), "That camp has been packed up."),
    ] {
      for call in [Server.handing_in.hand_in(load), Server.handing_in.correct(number, load)] {
        expect ana.send(call) fails e and e.message == reason
      }
    }

    expect ana.send(Server.counts.list()) == log
  })
}

test "a member can't accept a load, take back another's, or correct one into a count"
    with scenarios {
  on_5_march((quim, ana, bo) => {
    load = load_of(ana, "Icefield", "Río Blanco", "2027-03-02", 48, 4.5)
    number = ana.send(Server.handing_in.hand_in(load))
    log = ana.send(Server.counts.list())
    expect ana.send(sample.accepting(quim, number)) fails e
      and e.message == "Only the quartermaster can accept a count or a load."
    not_yours = "Only the person who handed in a load can change it."
    expect bo.send(Server.handing_in.correct(number, load)) fails e and e.message == not_yours
    expect bo.send(Server.handing_in.withdraw(number)) fails e and e.message == not_yours
    expect ana.send(Server.handing_in.correct(number, Tally { ..load, kind: :count })) fails e
      and e.message.starts_with("A count can only be corrected by a count")
    expect ana.send(Server.counts.list()) == log

    ana.send(Server.handing_in.withdraw(number))
    expect ana.send(Server.counts.one(number)).status is :withdrawn
  })
}
