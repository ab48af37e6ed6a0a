// Accept all. The figures are from the valley in sample.tests.
import calls { Seen }
import tasks
import server/scenarios { TestClient }
import ./account { signed_in }
import ./counts
import ./entry { Status }
import ./handing_in
import ./loads { on_5_march }
import ./reviewing
import ./sample { accept_all, accepting_all, balance_at, carry, count_at, days_left, days_without }

// These become load 5, and counts 6 and 7, if nothing else has been handed in.
fn hand_in_three(ana: TestClient, bo: TestClient) {
  _ = carry(ana, "Icefield", "Río Blanco", "2027-03-02", 48, 4.5)
  _ = count_at(bo, "Piedra", "2027-03-04", 66, 1.5)
  _ = count_at(bo, "Toro", "2027-03-04", 28, 1.25)
}

// Of the entries after the valley's own four, in the order that they were handed in.
fn statuses(member: TestClient) -> List<Status> {
  member.send(Server.counts.list()).reversed()[4..].map(it => it.status)
}

fn are_both_counts_in_use(member: TestClient) -> Bool {
  sample.numbers_in_use_at(member, "Piedra") == [6]
    and sample.numbers_in_use_at(member, "Toro") == [7]
}

test "a load that was accepted with others can be returned on its own" with scenarios {
  on_5_march((quim, ana, bo) => {
    hand_in_three(ana, bo)
    accept_all(quim)
    sample.send_back(quim, 5, "We never took it.")
    expect balance_at(ana, "Icefield") == (108, 7.75) and balance_at(ana, "Río Blanco") == (50, 4)
    expect are_both_counts_in_use(ana)
    expect days_left(ana) == 19 and days_without(ana, "Paso Marconi") == 9
  })
}

test "counts that were returned or withdrawn stay as they were" with scenarios {
  on_5_march((quim, ana, bo) => {
    sample.send_back(quim, count_at(bo, "Icefield", "2027-03-03", 1, 1), "Too few")
    bo.send(Server.handing_in.withdraw(count_at(bo, "Icefield", "2027-03-04", 2, 2)))
    others = [5, 6].map(number => bo.send(Server.counts.one(number)))
    hand_in_three(ana, bo)
    accept_all(quim)
    expect statuses(ana) == [:returned, :withdrawn, :accepted, :accepted, :accepted]
    expect [5, 6].map(number => bo.send(Server.counts.one(number))) == others
  })
}

test "a member can't accept them all, or ask what that would do" with scenarios {
  on_5_march((quim, ana, bo) => {
    hand_in_three(ana, bo)
    log = ana.send(Server.counts.list())
    expect ana.send(accepting_all(quim)) fails e
      and e.message == "Only the quartermaster can accept a count or a load."
    expect ana.send(Server.reviewing.if_all_accepted([5, 6, 7])) fails e
      and e.message == "Only the quartermaster can review counts and loads."
    expect ana.send(Server.counts.list()) == log
  })
}

test "none is accepted if one is no longer waiting, or doesn't exist" with scenarios {
  on_5_march((quim, ana, bo) => {
    hand_in_three(ana, bo)
    late = accepting_all(quim)
    status = each(Status.accepted, Status.returned, Status.corrected, Status.withdrawn)
    match status {
      :accepted => sample.accept(signed_in("admin"), 7)
      :returned => sample.send_back(signed_in("admin"), 7, "Recount it.")
      :corrected => _ = sample.correct(bo, 7, "Toro", "2027-03-04", 2800, 1.25)
      else => bo.send(Server.handing_in.withdraw(7))
    }

    log = ana.send(Server.counts.list())
    expect quim.send(late) fails e
      and e.message == "Nothing was accepted, as count 7 has since been {status.name}."
    expect quim.send(Server.reviewing.accept_all(Seen.of([5, 99].list()), Seen.of([]))) fails e
      and e.kind is :not_found
    expect ana.send(Server.counts.list()) == log
  })
}

test "a count that's handed in after the screen was drawn stays waiting" with scenarios {
  on_5_march((quim, ana, bo) => {
    hand_in_three(ana, bo)
    late = accepting_all(quim)
    _ = count_at(bo, "Toro", "2027-03-05", 900, 90)
    quim.send(late)
    expect statuses(ana) == [:accepted, :accepted, :accepted, :waiting]
  })
}

test "Accept all is stopped by a review or a packing up at one of its camps, and not by one elsewhere"
    with scenarios {
  on_5_march((quim, ana, _) => {
    _ = carry(ana, "Icefield", "Río Blanco", "2027-03-02", 48, 4.5)
    _ = count_at(ana, "Toro", "2027-02-10", 900, 90)
    late = accepting_all(quim)

    // These are the counts in use at Río Blanco, Piedra, Toro and Icefield.
    returned = each(some(1), some(2), some(3), some(4), none)
    if returned is some(number) {
      sample.send_back(signed_in("admin"), number, "Recount it.")
    } else {
      sample.pack_up_icefield(signed_in("admin"))
    }

    if returned == 2 {
      quim.send(late)
      expect statuses(ana) == [:accepted, :accepted]
    } else {
      expect quim.send(late) fails e and e.code == "changed_elsewhere"
      expect statuses(ana) == [:waiting, :waiting]
    }
  })
}

test "all are accepted or none, even if the server crashes or its disk fails" with scenarios {
  on_5_march((quim, ana, bo) => {
    hand_in_three(ana, bo)
    (call, same_call) = (accepting_all(quim), quim.with_header("idempotency-key", "all"))
    reply = simulate(() => same_call.post_call(call))
    scenarios.kill()
    scenarios.start([])
    accepted = statuses(ana).count(it => it is :accepted)
    expect accepted == 3 or (accepted == 0 and reply.end is not :status(200))

    same_call.send(call)
    expect statuses(ana) == [:accepted, :accepted, :accepted]
  })
}

test "of two Accept alls and a withdrawal at once, just one works, and in full" with scenarios {
  on_5_march((quim, ana, bo) => {
    hand_in_three(ana, bo)
    call = accepting_all(quim)
    race = [(quim, call), (signed_in("admin"), call), (bo, Server.handing_in.withdraw(7))]
    simulate(only: [], () => {
      worked = tasks.map_index(3, i => race[i].0.post_call(race[i].1).status() == 200)
      expect worked.count(it => it) == 1
      if worked[2] {
        expect statuses(ana) == [:waiting, :waiting, :withdrawn]
      } else {
        reviewers = [5, 6, 7].map(it => ana.send(Server.counts.one(it)).review?.reviewer)
        expect reviewers.all(it => it == if worked[0] { "quim" } else { "Admin" })
      }
    })
  })
}
