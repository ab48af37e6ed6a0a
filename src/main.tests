// Scenes run the real main on a simulated network, disk and clock.
import server/scenarios
import ./account { joined }
import ./entry_log
import ./handing_in
import ./sample

// Starts the server and runs a scene. `stet eval` uses this too, so long as it takes nothing else.
pub fn play(scene: fn()) { play_with_files([], scene) }

// Put any settings that the server needs here, as in "LIMIT=5".
pub fn play_with_files(files: [(Str, [u8])], scene: fn()) {
  settings: [Str] = [
    "ADMIN_EMAIL=admin@example.com",
    "ADMIN_PASSWORD=a-password",
    "SMTP={scenarios.mail_relay_address("smtp")}",
    "MAIL_FROM=app@example.com",
    "SITE_URL=https://app.example",
  ]

  scenarios.run(main, settings: settings, files: files, scene)
}

test "a correction is saved whole and once, even if the server crashes or its disk fails"
    with scenarios {
  play(() => {
    (_, ana) = (sample.map_the_valley(), joined("ana"))
    first = sample.count_at(ana, "Toro", "2027-02-27", 10, 1)
    call = Server.handing_in.correct(first, sample.tally_of(ana, "Toro", "2027-02-27", 12, 1))
    same_call = ana.with_header("idempotency-key", "correction")
    _ = simulate(() => same_call.post_call(call))
    expect same_call.send(call) == 2
    expect ana.send(Server.entry_log.list()).map(it => it.status) == [:waiting, :corrected]
  })
}
