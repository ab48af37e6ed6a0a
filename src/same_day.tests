// The warning that a count is taken to include a load of its own day. The figures are from the
// valley in sample.tests.
import test_tabs { css }
import server/scenarios
import ./review_page { same_day_warnings }
import ./sample {
  accept, carry, count_at, count_icefield_and_then_carry, days_left, on_5_march, use_up,
}

const warning = "Icefield's count of Mar 2, 2027 is taken to include load 6, from the same day."

test "Accept all warns of a count and a load from one day, and so does a recount's card"
    with scenarios, test_tabs {
  on_5_march((quim, ana, bo) => {
    count_icefield_and_then_carry(ana, bo)
    tab = quim.open_tab("/review")
    expect not tab.screen().contains("is taken to include")
    tab.click("Accept all")
    expect same_day_warnings(tab, "dialog") == [warning]
    expect tab.texts(css("dialog strong")) == ["Days left would go from 19 to 25."]
    tab.click("Accept them all")
    expect days_left(ana) == 25

    _ = count_at(bo, "Icefield", "2027-03-02", 60, 3.25)
    scenarios.wait(5s)
    expect same_day_warnings(tab, "article") == [warning]
    tab.click("Accept count 7")
    expect days_left(ana) == 19
  })
}

test "a load's card only says that the count includes it" with scenarios, test_tabs {
  on_5_march((quim, ana, bo) => {
    count_icefield_and_then_carry(ana, bo)
    accept(quim, 5)
    expect quim.open_tab("/review").texts(css(".forecast.amber p"))
      == ["Icefield's count of Mar 2, 2027 already includes it."]
  })
}

test "Accept all warns at either end of a load, and only of a count from its own day"
    with scenarios, test_tabs {
  on_5_march((quim, ana, bo) => {
    run = each(0..3)
    _ = match run {
      0 => count_at(bo, "Icefield", "2027-03-01", 108, 7.75)
      1 => count_at(bo, "Icefield", "2027-03-03", 60, 3.25)
      else => count_at(bo, "Río Blanco", "2027-03-02", 50, 4)
    }

    _ = carry(ana, "Icefield", "Río Blanco", "2027-03-02", 48, 4.5)
    tab = quim.open_tab("/review")
    tab.click("Accept all")
    expect tab.screen().contains("is taken to include") == (run == 2)
    if run == 2 {
      expect same_day_warnings(tab, "dialog")
        == ["Río Blanco's count of Mar 2, 2027 is taken to include load 6, from the same day."]
    }

    tab.click("Accept them all")
    expect days_left(ana) == if run == 2 { 13 } else { 19 }
  })
}

test "Accept all warns of a pair if either is among its cards, and not if neither is"
    with scenarios, test_tabs {
  on_5_march((quim, ana, bo) => {
    count_icefield_and_then_carry(ana, bo)
    accepted = each([5].list(), [6].list(), [5, 6].list())
    for number in accepted { accept(quim, number) }
    for day in ["2027-03-03", "2027-03-04"] { _ = use_up(ana, "Icefield", day, 1, 0) }
    tab = quim.open_tab("/review")
    tab.click("Accept all")
    expect same_day_warnings(tab, "dialog").map(it => it == warning)
      == List.filled(2 - accepted.size, true)
  })
}

test "a count warns of each load, but not of those from before packing up, or if it won't be used"
    with scenarios, test_tabs {
  on_5_march((quim, ana, bo) => {
    accept(quim, carry(ana, "Icefield", "Toro", "2027-03-05", 1, 0))
    sample.pack_up_icefield(quim)
    sample.set_up_icefield_again(quim)
    accept(quim, carry(ana, "Toro", "Icefield", "2027-03-05", 2, 0))
    accept(quim, use_up(ana, "Icefield", "2027-03-05", 1, 0))
    _ = count_at(bo, "Icefield", "2027-03-05", 9, 1)
    _ = count_at(bo, "Icefield", "2027-03-05", 8, 1)
    both = [6, 7].map(
      load => "Icefield's count of Mar 5, 2027 is taken to include load {load}, from the same day."
    )
    tab = quim.open_tab("/review")
    expect same_day_warnings(tab, "article") == both + both
    tab.click("Accept all")
    expect same_day_warnings(tab, "dialog") == both
    tab.click("Cancel")
    tab.click("Accept count 9")
    expect same_day_warnings(tab, "article").is_empty()
  })
}
