// Loads, from handing in to the figures. The figures are from the valley in sample.tests.
import server/scenarios
import ../share/tallies { Tally }
import ./counts
import ./handing_in
import ./sample {
  accept, balance_at, carry, count_at, days_left, days_without, load_of, on_5_march, use_up,
}

test "a load is in the log once, and in the log of each of its camps" with scenarios {
  on_5_march((_, ana, _) => {
    expect carry(ana, "Icefield", "Río Blanco", "2027-03-02", 48, 0) == 5
    expect use_up(ana, "Toro", "2027-03-05", 0, 0.01) == 6
    log = ana.send(Server.counts.list())
    expect log.map(it => it.number) == [6, 5, 4, 3, 2, 1]
    expect log[1].camp == "Icefield" and log[1].destination == "Río Blanco"
    for (camp, numbers) in [("Icefield", [5, 4]), ("Río Blanco", [5, 1]), ("Toro", [6, 3])] {
      history = ana.send(Server.counts.at_camp(sample.camp_named(ana, camp).id))
      expect history.map(it => it.number) == numbers
    }
  })
}

test "a load that can't be right is refused with a reason, as a correction too" with scenarios {
  on_5_march((quim, ana, _) => {
    number = carry(ana, "Piedra", "Toro", "2027-03-02", 1, 1)
    sample.pack_up_icefield(quim)
    log = ana.send(Server.counts.list())
    for (load, reason) in [
      (load_of(ana, "Toro", "Toro", "2027-03-02", 1, 1), "Choose two different camps."),
      (load_of(ana, "Toro", "Piedra", "2027-03-02", 0, 0), "A load needs some meals or some fuel."),
      (load_of(ana, "Toro", none, "2027-03-02", 0, 0), "A load needs some meals or some fuel."),
      (
        load_of(ana, "Toro", none, "2027-03-06", 1, 1),
        "That day hasn't come yet. Enter the day that the load left.",
      ),
      (load_of(ana, "Toro", "Icefield", "2027-03-02", 1, 1), "That camp has been packed up."),
      (load_of(ana, "Icefield", "Toro", "2027-03-02", 1, 1), "That camp has been packed up."),
    ] {
      for call in [Server.handing_in.hand_in(load), Server.handing_in.correct(number, load)] {
        expect ana.send(call) fails e and e.message == reason
      }
    }

    expect ana.send(Server.counts.list()) == log
  })
}

test "a member can't accept a load, take back another's, or correct one into a count"
    with scenarios {
  on_5_march((quim, ana, bo) => {
    load = load_of(ana, "Icefield", "Río Blanco", "2027-03-02", 48, 4.5)
    number = ana.send(Server.handing_in.hand_in(load))
    log = ana.send(Server.counts.list())
    expect ana.send(sample.accept_call(quim, number)) fails e
      and e.message == "Only the quartermaster can accept a count or a load."
    not_yours = "Only the person who handed in a load can change it."
    expect bo.send(Server.handing_in.correct(number, load)) fails e and e.message == not_yours
    expect bo.send(Server.handing_in.withdraw(number)) fails e and e.message == not_yours
    expect ana.send(Server.handing_in.correct(number, Tally { ..load, kind: :count })) fails e
      and e.message.starts_with("A count can only be corrected by a count")
    expect ana.send(Server.counts.list()) == log

    ana.send(Server.handing_in.withdraw(number))
    expect ana.send(Server.counts.one(number)).status is :withdrawn
  })
}

// ## What a camp holds

test "each end of a load is judged by its own camp's count" with scenarios {
  on_5_march((quim, ana, _) => {
    (day_carried, at_piedra, at_toro) = each(
      ("2027-02-22", 70, 30),  // Piedra was counted on this day,
      ("2027-02-23", 60, 30),
      ("2027-02-28", 60, 30),  // and Toro on this one.
      ("2027-03-01", 60, 40),
    )
    number = carry(ana, "Piedra", "Toro", day_carried, 10, 0)
    expect balance_at(ana, "Piedra").0 == 70 and balance_at(ana, "Toro").0 == 30
    accept(quim, number)
    expect balance_at(ana, "Piedra").0 == at_piedra and balance_at(ana, "Toro").0 == at_toro
    expect sample.numbers_in_use_at(ana, "Piedra") == [2]

    sample.send_back(quim, number, "We never took it.")
    expect balance_at(ana, "Piedra").0 == 70 and balance_at(ana, "Toro").0 == 30
  })
}

test "a load and a count of the same day give the same figures in any order" with scenarios {
  on_5_march((quim, ana, bo) => {
    for is_load in each([true, false], [false, true]) {
      _ = if is_load {
        carry(ana, "Icefield", "Río Blanco", "2027-03-02", 48, 4.5)
      } else {
        count_at(bo, "Río Blanco", "2027-03-02", 98, 8.5)
      }
    }

    for number in each([5, 6], [6, 5]) { accept(quim, number) }
    expect balance_at(ana, "Río Blanco") == (98, 8.5) and balance_at(ana, "Icefield") == (60, 3.25)
    expect days_left(ana) == 19
  })
}

test "a camp is only short if the whole sum is, and can hold more than a count can" with scenarios {
  on_5_march((quim, ana, _) => {
    accept(quim, use_up(ana, "Toro", "2027-03-02", 40, 2))
    expect balance_at(ana, "Toro") == (-10, -0.75)
    for _ in 0..2 {
      accept(quim, carry(ana, "Piedra", "Toro", "2027-03-03", 100_000, 100_000))
    }

    expect balance_at(ana, "Toro") == (199_990, 199_999.25)
  })
}

test "a correction keeps a load's place only if it keeps the date and both ends" with scenarios {
  on_5_march((quim, ana, _) => {
    (from, to, day_carried, at_icefield) = each(
      ("Toro", some("Icefield"), "2027-03-05", 0),
      ("Toro", some("Icefield"), "2027-03-04", 12),
      ("Piedra", some("Icefield"), "2027-03-05", 12),
      ("Toro", some("Piedra"), "2027-03-05", 12),
      ("Toro", none, "2027-03-05", 12),
    )
    first = ana.send(Server.handing_in.hand_in(load_of(ana, from, to, day_carried, 21, 1)))
    sample.pack_up_icefield(quim)
    sample.set_up_icefield_again(quim)
    load = load_of(ana, "Toro", "Icefield", "2027-03-05", 12, 0)
    accept(quim, ana.send(Server.handing_in.correct(first, load)))
    expect balance_at(ana, "Icefield").0 == at_icefield and balance_at(ana, "Toro").0 == 18

    // This is handed in since the packing up, but is dated before it.
    accept(quim, carry(ana, "Toro", "Icefield", "2027-03-04", 5, 0))
    expect balance_at(ana, "Icefield").0 == at_icefield and balance_at(ana, "Toro").0 == 13
  })
}

// ## Days left

test "a carry that's accepted twice adds no days, even once its camp is cut off" with scenarios {
  on_5_march((quim, ana, bo) => {
    for member in [ana, bo] {
      accept(quim, carry(member, "Icefield", "Río Blanco", "2027-03-02", 108, 7.75))
      expect days_left(ana) == 19 and days_without(ana, "Paso Marconi") == 19
    }

    sample.close(quim, "Paso Marconi")
    expect days_left(ana) == 19
  })
}
