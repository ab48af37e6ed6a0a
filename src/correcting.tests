// Where a correction ranks among its camp's counts. The figures are from the valley in
// sample.tests.
import test_tabs { css }
import server/scenarios
import ./account { joined }
import ./entry_log
import ./forecasts
import ./main { play }
import ./sample { accept, correct, count_at, days_left, stock_the_valley }

test "mending a typo, even twice, doesn't let the morning's count beat the evening's"
    with scenarios, test_tabs {
  play(() => {
    (quim, ana, bo) = (stock_the_valley(), joined("ana"), joined("bo"))
    morning = count_at(ana, "Río Blanco", "2027-03-01", 480, 3.5)
    evening = count_at(bo, "Río Blanco", "2027-03-01", 14, 1)
    accept(quim, evening)
    expect days_left(ana) == 15

    mended = correct(ana, morning, "Río Blanco", "2027-03-01", 84, 3.5)
    mended_again = correct(ana, mended, "Río Blanco", "2027-03-01", 48, 3.5)
    tab = quim.open_tab("/review")
    expect tab.has_text(css(".muted"), "No. 8, handed in by ana")
    expect tab.texts(css(".forecast p")) == [
      "It wouldn't be used, as a count from the same day (14 meals · 1 L) was first handed in later. "
        + "A correction keeps its count's place: this one began as no. 5, and that one as no. 6.",
    ]
    expect tab.texts(css(".forecast strong")) == ["Days left would stay at 15."]
    tab.click("Accept count {mended_again}")
    expect ana.send(Server.entry_log.one(mended_again)).status is :accepted and days_left(ana) == 15

    sample.send_back(quim, evening, "That was Toro's.")
    expect days_left(ana) == 18
  })
}

test "the evening's count replaces the morning's, though that was mended and accepted since"
    with scenarios, test_tabs {
  play(() => {
    (quim, ana, bo) = (stock_the_valley(), joined("ana"), joined("bo"))
    morning = count_at(ana, "Río Blanco", "2027-03-01", 480, 3.5)
    evening = count_at(bo, "Río Blanco", "2027-03-01", 14, 1)
    mended = correct(ana, morning, "Río Blanco", "2027-03-01", 48, 3.5)
    expect quim.send(Server.forecasts.queue()).map(it => it.entry.number) == [evening, mended]
    accept(quim, mended)

    tab = quim.open_tab("/review")
    expect tab.texts(css(".forecast p")) == [
      "It would replace a count from the same day (48 meals · 3.5 L), as it was first handed in later. "
        + "A correction keeps its count's place: this one began as no. 6, and that one as no. 5.",
    ]
    tab.click("Accept count {evening}")
    expect days_left(ana) == 15
  })
}

test "a correction of the date or the camp is handed in anew" with scenarios, test_tabs {
  play(() => {
    (quim, ana, bo) = (stock_the_valley(), joined("ana"), joined("bo"))
    (camp, date) = each(("Río Blanco", "2027-02-28"), ("Toro", "2027-03-01"))
    first = count_at(ana, camp, date, 480, 3.5)
    accept(quim, count_at(bo, "Río Blanco", "2027-03-01", 14, 1))
    number = correct(ana, first, "Río Blanco", "2027-03-01", 48, 3.5)
    tab = quim.open_tab("/review")
    expect tab.texts(css(".forecast p"))
      == ["It would replace a count from the same day (14 meals · 1 L), as it was handed in later."]
    tab.click("Accept count {number}")
    expect days_left(ana) == 18
  })
}
