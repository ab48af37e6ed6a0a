// Scenes that start on a store which the first release wrote. It has the valley of sample.tests,
// and then these counts, all dated 1 March:
//
//     5  Ana  Río Blanco  480 meals  3.5 L  corrected by 7
//     6  Bo   Río Blanco   14 meals  1 L    waiting
//     7  Ana  Río Blanco   84 meals  3.5 L  corrected by 8
//     8  Ana  Río Blanco   48 meals  3.5 L  waiting
//     9  Ana  Icefield    120 meals  9 L    waiting
//
// After those, Paso Marconi was removed, and Icefield was packed up.
import server/scenarios { TestClient, day }
import ./account { signed_in }
import ./main { play_with_files }
import ./sample { accept, count_at, days_left, set_up_icefield_again }

const first_release: [u8] = embed "../test/data/first-release.state"

fn play_after_upgrade(scene: fn(TestClient)) {
  play_with_files([("data/state.1", first_release)], () => {
    // A scene's calls have the same idempotency keys each time, so the saved ones have to expire.
    scenarios.wait(day * 2)
    scene(signed_in("quim"))
  })
}

test "a camp that the first release packed up uses any new count, and no earlier one"
    with scenarios {
  play_after_upgrade(quim => {
    expect days_left(quim) == 9
    set_up_icefield_again(quim)
    expect days_left(quim) == 9
    accept(quim, 9)
    expect days_left(quim) == 9
    accept(quim, count_at(quim, "Icefield", "2027-02-20", 24, 1.5))
    expect days_left(quim) == 11
  })
}

test "corrections that the first release saved keep their first count's place" with scenarios {
  play_after_upgrade(quim => {
    for number in [6, 8] { accept(quim, number) }
    expect sample.numbers_in_use_at(quim, "Río Blanco") == [6]
  })
}

test "the first release's rows are counts, to which loads apply" with scenarios {
  play_after_upgrade(quim => {
    expect sample.balance_at(quim, "Río Blanco") == (50, 4)
    set_up_icefield_again(quim)
    accept(quim, sample.carry(quim, "Piedra", "Icefield", "2027-02-23", 24, 1.5))
    expect sample.balance_at(quim, "Piedra") == (46, 0)
      and sample.balance_at(quim, "Icefield") == (24, 1.5)
  })
}
