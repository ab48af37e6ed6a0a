import server/access_test { Customer }
import server/scenarios { Reply, TestClient, anonymous, checkpoint }
import server/two_worlds
import ./accepting_all
import ./account { joined, mailed_code, signed_in }
import ./camp_routes
import ./camps
import ./forecasts
import ./handing_in
import ./main { play }
import ./people { invited }
import ./reset
import ./sample { add_route, count_at, tally_of }

// This fails if a user can see or change what's another's, or use what's only for staff. It finds
// each export by itself. What the whole party is meant to see is listed here.
test "each route keeps users apart" with scenarios {
  set_time_limit(5m)
  access_test.run(play, set_up_users, [
    :shared("/_calls/account/join"),
    :shared("/_calls/reset/*"),
    :shared("/_calls/camps/list /_calls/camps/one /_calls/camp_routes/list"),
    :shared("/_calls/entry_log/* /_calls/outlook/overview"),
    :shared_input("/_calls/handing_in/*", "camp_id"),
    :shared_input("/_calls/handing_in/*", "carried"),
  ])
}

// The test above lets a `:shared` route send anything. This one plays a scene twice, changing only
// a secret, and fails if any route then sends an outsider something different.
test "only staff can tell what a member's email address is" with scenarios {
  set_time_limit(5m)
  two_worlds.run(play, worlds => {
    (admin, (bo, _)) = (signed_in("admin"), invited("bo"))
    _ = worlds.secretly_either(
      owner: admin,
      outsiders: [bo, anonymous()],
      () => admin.post_call(Server.people.invite("Ann", "ann@example.com", :member)),
      () => admin.post_call(Server.people.invite("Ann", "amy@example.com", :member)),
    )

    add_some_rows("Toro", bo, admin)
    try_to_change_the_map(bo)
    try_to_review(bo, admin)
  })
}

// In the test above Ann has no counts, so it would miss an address that's found by way of one.
// This leaves out signing in, since the outsiders would repeat her own call, password and all.
test "a count doesn't give away its author's email address" with scenarios {
  set_time_limit(5m)
  two_worlds.run(
    play,
    worlds => {
      (admin, bo) = (signed_in("admin"), joined("bo"))
      add_some_rows("Toro", bo, admin)
      _ = worlds.secretly_either(
        owner: admin,
        outsiders: [bo, anonymous()],
        () => join_and_count(admin, "ann"),
        () => join_and_count(admin, "amy"),
      )

      try_to_change_the_map(bo)
      try_to_review(bo, admin)
    },
    except: ["POST /_calls/account/sign_in"],
  )
}

fn join_and_count(admin: TestClient, mailbox: Str) -> Reply {
  since = checkpoint()
  admin.send(Server.people.invite("Ann", "{mailbox}@example.com", :member))
  anonymous().send(Server.reset.set_password(mailed_code(mailbox, since), "a-password"))
  ann = signed_in(mailbox)
  ann.post_call(Server.handing_in.hand_in(tally_of(ann, "Toro", "2027-02-28", 7, 1)))
}

// two_worlds can't make up arguments that work for these two.
fn try_to_change_the_map(member: TestClient) {
  _ = member.post_call(Server.camps.pack_up(calls.Seen.of(sample.camp_named(member, "Toro"))))
  _ = member.post_call(Server.camp_routes.add(sample.route_named(member, "Toro").details))
}

// Nor can it for this one.
fn try_to_review(member: TestClient, admin: TestClient) {
  _ = member.post_call(sample.accept_call(admin, 2))
}

// Nor does the first test keep a `:shared` route from a stranger.
test "neither a stranger nor someone who has left can tell that anything was recorded"
    with scenarios {
  set_time_limit(5m)
  is_count = each(true, false)
  two_worlds.run(play, worlds => {
    (admin, (leaver, leaver_id)) = (signed_in("admin"), invited("bo"))
    add_some_rows("Toro", leaver, admin)
    admin.send(Server.people.set_disabled(leaver_id, true))
    tally = tally_of(admin, "Toro", "2027-02-28", 77, 7)
    _ = worlds.secretly(owner: admin, outsiders: [leaver, anonymous()], () => if is_count {
      admin.post_call(Server.handing_in.hand_in(tally))
    } else {
      admin.post_call(Server.people.invite("Ann", "ann@example.com", :member))
    })

    try_to_review(leaver, admin)
  })
}

// List what a lower role may use after `except`, so that a route that's added later is refused too.
const only_for_leaders = """
  /_calls/people/* except /_calls/people/list /_calls/people/invite /_calls/people/withdraw
  /_calls/people/set_disabled
  """

// This is called for each of two users, on one server. If the test can't make an export work, it
// prints a line to add here, and a release waits for that.
fn set_up_users(name: Str) -> Customer {
  (user, signed_out, admin) = (joined(name), joined("old-{name}"), signed_in("admin"))
  expect signed_out.post("/_calls/sign_out", "").status() == 204
  ((clerk, _), (leaver, leaver_id)) =
    (invited("clerk-{name}", :quartermaster), invited("left-{name}", :quartermaster))
  add_some_rows(name, user, admin)
  waiting = admin.send(Server.forecasts.queue()).map(it => it.entry.number)
  _ = admin.send(Server.accepting_all.if_all_accepted(waiting[waiting.size - 2..]))
  Customer {
    people: [user],
    staff: [copy admin, copy clerk],  // They may see every user's data.
    staff_only: [
      "/_calls/people/*",
      "/_calls/forecasts/* /_calls/accepting/* /_calls/accepting_all/* /_calls/returning/*",
      "/_calls/outlook/set_needs",
      "/_calls/camps/* except /_calls/camps/list /_calls/camps/one",
      "/_calls/camp_routes/* except /_calls/camp_routes/list",
    ],
    refused: [(signed_out, "/_calls/account/me"), (clerk, only_for_leaders)],
    leavers: [(leaver, admin.new_call(Server.people.set_disabled(leaver_id, true)))],
  }
}

fn add_some_rows(name: Str, user: TestClient, admin: TestClient) {
  _ = admin.send(Server.camps.add(camps.Details { name }))
  _ = admin.send(Server.camps.add(camps.Details { name: "Upper {name}" }))
  add_route(admin, name, :pass, name, "Upper {name}")
  first = count_at(user, name, "2027-02-27", 10, 1)
  _ = user.send(Server.handing_in.correct(first, tally_of(user, name, "2027-02-27", 12, 1)))
  for to in [none, some("Upper {name}")] {
    load = sample.load_of(user, name, to, "2027-02-28", 3, 1)
    _ = user.send(Server.handing_in.correct(user.send(Server.handing_in.hand_in(load)), load))
  }
}
