// Accept all. The figures are from the valley in sample.tests.
import tasks
import test_tabs { css }
import server/scenarios { TestClient, wait }
import ./account { signed_in }
import ./entry { Status }
import ./entry_log
import ./handing_in
import ./review_page { ask, press }
import ./sample {
  accept_all, accept_all_call, balance_at, carry, carry_and_count_two, count_at,
  count_piedra_and_toro, days_left, days_without, on_5_march, statuses,
}

fn are_both_counts_in_use(member: TestClient) -> Bool {
  sample.numbers_in_use_at(member, "Piedra") == [6]
    and sample.numbers_in_use_at(member, "Toro") == [7]
}

test "a load that was accepted with others can be returned on its own" with scenarios {
  on_5_march((quim, ana, bo) => {
    carry_and_count_two(ana, bo)
    accept_all(quim)
    sample.send_back(quim, 5, "We never took it.")
    expect balance_at(ana, "Icefield") == (108, 7.75) and balance_at(ana, "Río Blanco") == (50, 4)
    expect are_both_counts_in_use(ana)
    expect days_left(ana) == 19 and days_without(ana, "Paso Marconi") == 9
  })
}

test "counts that were returned or withdrawn stay as they were" with scenarios {
  on_5_march((quim, ana, bo) => {
    sample.send_back(quim, count_at(bo, "Icefield", "2027-03-03", 1, 1), "Too few")
    bo.send(Server.handing_in.withdraw(count_at(bo, "Icefield", "2027-03-04", 2, 2)))
    others = [5, 6].map(number => bo.send(Server.entry_log.one(number)))
    carry_and_count_two(ana, bo)
    accept_all(quim)
    expect statuses(ana) == [:returned, :withdrawn, :accepted, :accepted, :accepted]
    expect [5, 6].map(number => bo.send(Server.entry_log.one(number))) == others
  })
}

test "a member can't accept them all, or ask what that would do" with scenarios {
  on_5_march((quim, ana, bo) => {
    carry_and_count_two(ana, bo)
    log = ana.send(Server.entry_log.list())
    expect ana.send(accept_all_call(quim)) fails e
      and e.message == "Only the quartermaster can accept a count or a load."
    expect ana.send(Server.accepting_all.if_all_accepted([5, 6, 7])) fails e
      and e.message == "Only the quartermaster can review counts and loads."
    expect ana.send(Server.entry_log.list()) == log
  })
}

test "none is accepted if one is no longer waiting, or doesn't exist" with scenarios {
  on_5_march((quim, ana, bo) => {
    carry_and_count_two(ana, bo)
    late = accept_all_call(quim)
    status = each(Status.accepted, Status.returned, Status.corrected, Status.withdrawn)
    match status {
      :accepted => sample.accept(signed_in("admin"), 7)
      :returned => sample.send_back(signed_in("admin"), 7, "Recount it.")
      :corrected => _ = sample.correct(bo, 7, "Toro", "2027-03-04", 2800, 1.25)
      else => bo.send(Server.handing_in.withdraw(7))
    }

    log = ana.send(Server.entry_log.list())
    expect quim.send(late) fails e
      and e.message == "Nothing was accepted, as count 7 has since been {status.name}."
    nothing = CampsAfterBatch { camps: [], same_day: [] }
    expect quim.send(Server.accepting_all.accept_all([5, 99], Seen.of(nothing))) fails e
      and e.kind is :not_found
    expect ana.send(Server.entry_log.list()) == log
  })
}

test "a count that's handed in after the screen was drawn stays waiting" with scenarios {
  on_5_march((quim, ana, bo) => {
    carry_and_count_two(ana, bo)
    late = accept_all_call(quim)
    _ = count_at(bo, "Toro", "2027-03-05", 900, 90)
    _ = quim.send(late)
    expect statuses(ana) == [:accepted, :accepted, :accepted, :waiting]
  })
}

test "all are accepted or none, even if the server crashes or its disk fails" with scenarios {
  on_5_march((quim, ana, bo) => {
    carry_and_count_two(ana, bo)
    (call, same_call) = (accept_all_call(quim), quim.with_header("idempotency-key", "all"))
    reply = simulate(() => same_call.post_call(call))
    scenarios.kill()
    scenarios.start([])
    accepted = statuses(ana).count(it => it is :accepted)
    expect accepted == 3 or (accepted == 0 and reply.end is not :status(200))

    _ = same_call.send(call)
    expect statuses(ana) == [:accepted, :accepted, :accepted]
  })
}

test "of two Accept alls and a withdrawal at once, just one works, and in full" with scenarios {
  on_5_march((quim, ana, bo) => {
    carry_and_count_two(ana, bo)
    call = accept_all_call(quim)
    race = [
      quim.new_call(call),
      signed_in("admin").new_call(call),
      bo.new_call(Server.handing_in.withdraw(7)),
    ]
    simulate(only: [], () => {
      worked = tasks.map_index(3, i => race[i].send().status() == 200)
      expect worked.count(it => it) == 1
      if worked[2] {
        expect statuses(ana) == [:waiting, :waiting, :withdrawn]
      } else {
        reviewers = [5, 6, 7].map(it => ana.send(Server.entry_log.one(it)).review?.reviewer)
        expect reviewers.all(it => it == if worked[0] { "quim" } else { "Admin" })
      }
    })
  })
}

// ## Through the page

test "Accept all asks first, and then accepts each in the quartermaster's name"
    with scenarios, test_tabs {
  on_5_march((quim, ana, bo) => {
    carry_and_count_two(ana, bo)
    tab = quim.open_tab("/review")
    expect ask(tab) == [
      "Accept 2 counts and 1 load?",
      "Río Blanco would hold 98 meals and 8.5 L.",
      "Piedra would hold 66 meals and 1.5 L.",
      "Toro would hold 28 meals and 1.25 L.",
      "Icefield would hold 60 meals and 3.25 L.",
      "Days left would stay at 19.",
    ]
    tab.click("Cancel")
    expect statuses(ana) == [:waiting, :waiting, :waiting] and tab.count(css("dialog")) == 0

    scenarios.wait(1h)
    _ = ask(tab)
    tab.click("Accept them all")
    expect tab.is_visible("All 3 were accepted.")
    expect tab.is_visible("No counts or loads are waiting.")
    for number in [5, 6, 7] {
      shown = ana.send(Server.entry_log.one(number))
      expect shown.review is some(review) and 1h <= review.at - shown.handed_in_at < 61m
      tab.visit("/counts/{number}")
      expect tab.has_text(css(".verdict"), "Accepted by quim")
    }

    for _ in 0..2 {
      expect balance_at(ana, "Icefield") == (60, 3.25)
        and balance_at(ana, "Río Blanco") == (98, 8.5)
      expect are_both_counts_in_use(ana)
      expect days_left(ana) == 19 and days_without(ana, "Paso Marconi") == 15
      scenarios.kill()
      scenarios.start([])
    }
  })
}

test "Accept all takes cards with warnings too, whatever the network does"
    with scenarios, test_tabs {
  on_5_march((quim, ana, bo) => {
    _ = count_at(bo, "Piedra", "2027-02-20", 200, 9)
    _ = sample.use_up(ana, "Toro", "2027-03-03", 48, 0.75)
    tab = quim.open_tab("/review")
    expect tab.count(css(".forecast.amber")) == 2
    expect ask(tab) == [
      "Accept 1 count and 1 load?",
      "Piedra would hold 70 meals and 1.5 L.",
      "Toro would hold 0 meals and 0.5 L. It would be short by 18 meals.",
      "Days left would go from 19 to 17.",
    ]
    tab.set_network(each(:ok, :lost_request(1), :lost_reply(1)))
    tab.click("Accept them all")
    expect scenarios.becomes_true(45s, () => tab.is_visible("All 2 were accepted."))
    expect statuses(ana) == [:accepted, :accepted]
    expect balance_at(ana, "Piedra") == (70, 1.5) and balance_at(ana, "Toro") == (-18, 0.5)
    expect days_left(ana) == 17
  })
}

test "there's no Accept all until two are waiting, or for a member" with scenarios, test_tabs {
  on_5_march((quim, ana, bo) => {
    tab = quim.open_tab("/review")
    for _ in 0..2 {
      expect not tab.is_visible("Accept all")
      _ = count_at(bo, "Toro", "2027-03-04", 28, 1.25)
      scenarios.wait(5s)
    }

    expect not ana.open_tab("/review").is_visible("Accept all")
    expect ask(tab)[0] == "Accept 2 counts?"
    tab.click("Accept them all")
    expect statuses(ana) == [:accepted, :accepted]
  })
}

test "the question warns of a shortfall that no card does" with scenarios, test_tabs {
  on_5_march((quim, ana, _) => {
    for _ in 0..3 {
      _ = carry(ana, "Icefield", "Río Blanco", "2027-03-02", 48, 1)
    }

    tab = quim.open_tab("/review")
    expect tab.count(css(".forecast.amber")) == 0
    expect ask(tab) == [
      "Accept 3 loads?",
      "Río Blanco would hold 194 meals and 7 L.",
      "Icefield would hold 0 meals and 4.75 L. It would be short by 36 meals.",
      "Days left would stay at 19.",
    ]
    expect tab.count(css(".forecast.amber")) == 1
  })
}

test "the question tells of a tie between waiting counts" with scenarios, test_tabs {
  on_5_march((quim, ana, bo) => {
    first = count_at(ana, "Icefield", "2027-03-04", 1080, 7)
    _ = count_at(bo, "Icefield", "2027-03-04", 0, 0)
    _ = sample.correct(ana, first, "Icefield", "2027-03-04", 108, 7)

    // Nothing ties with Toro's count of 4 March.
    for day in ["2027-03-04", "2027-03-03"] { _ = count_at(bo, "Toro", day, 30, 1.25) }
    _ = sample.use_up(ana, "Toro", "2027-03-04", 6, 0)
    expect ask(quim.open_tab("/review")) == [
      "Accept 4 counts and 1 load?",
      "Toro would hold 30 meals and 1.25 L.",
      "Icefield would hold 0 meals and 0 L.",
      "Toro's count of Mar 4, 2027 is taken to include load 10, from the same day.",
      "Icefield has more than one count from Mar 4, 2027, and would use the last to be handed in (0 meals · 0 L). A correction keeps its count's place.",
      "Days left would go from 19 to 9.",
    ]
  })
}

test "a question that can't be asked says why, and can be tried again" with scenarios, test_tabs {
  on_5_march((quim, _, bo) => {
    count_piedra_and_toro(bo)
    _ = count_at(bo, "Icefield", "2027-03-04", 1, 1)
    tab = quim.open_tab("/review")
    tab.set_network(:late_request(1s), only: "if_all_accepted")
    tab.click("Accept all")
    bo.send(Server.handing_in.withdraw(7))
    wait(3s)
    expect tab.is_visible("Nothing was accepted, as count 7 has since been withdrawn.")
    press(tab, "Accept all")
    expect tab.is_visible("Accept 2 counts?")
  })
}
