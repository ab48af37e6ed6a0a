// Return, and its dialog. The figures are from the valley in sample.tests.
import test_tabs { css }
import server/scenarios
import ./account { joined }
import ./main { play }
import ./review_page { begin_return }
import ./sample { accept, balance_at, carry, count_at, days_left, on_5_march, stock_the_valley }

test "a quartermaster returns a waiting count and an accepted one, and has to say why"
    with scenarios, test_tabs {
  play(() => {
    (quim, ana) = (stock_the_valley(), joined("ana"))
    number = count_at(ana, "Toro", "2027-03-01", 900, 1)
    expect ana.open_tab("/review").is_visible("Only the quartermaster can review counts and loads.")
    expect not ana.open_tab("/counts/4").is_visible("Return count 4")

    tab = quim.open_tab("/review")
    begin_return(tab, "Return count {number}", " ")
    tab.click("Return it")
    expect tab.is_visible("Say what's wrong, in up to 500 characters.")
    tab.type("What's wrong with it?", "900?")
    tab.click("Return it")
    expect ana.send(Server.entry_log.one(number)).review?.reason == "900?"

    tab.visit("/counts/4")
    begin_return(tab, "Return count 4", "Nobody went to the icefield.")
    tab.click("Return it")
    tab.click("Outlook")
    expect tab.texts(css("h1")) == ["9 full days left"]
  })
}

test "counts that come before and after a load each keep their part, and returning it undoes the rest"
    with scenarios, test_tabs {
  on_5_march((quim, ana, bo) => {
    load = carry(ana, "Icefield", "Río Blanco", "2027-03-02", 48, 4.5)
    accept(quim, load)
    accept(quim, count_at(ana, "Río Blanco", "2027-03-03", 86, 7.75))
    expect balance_at(ana, "Río Blanco") == (86, 7.75) and balance_at(ana, "Icefield") == (60, 3.25)
    expect days_left(ana) == 18

    count = count_at(bo, "Icefield", "2027-03-01", 96, 7)
    review = quim.open_tab("/review")
    expect review.texts(css(".holdings li")) == ["Icefield would hold 48 meals and 2.5 L."]
    expect review.texts(css(".route-days li"))
      == ["Without Eléctrico ford, Forest trail or Paso del Viento, they'd go from 18 to 17."]
    review.click("Accept count {count}")
    expect days_left(ana) == 17

    // Icefield would go back to its count of 21 February, less the load.
    tab = quim.open_tab("/counts/{count}")
    begin_return(tab, "Return count {count}", "That's not what happened.")
    expect tab.texts(css("dialog li")) == ["Icefield would hold 60 meals and 3.25 L."]

    tab.visit("/counts/{load}")
    begin_return(tab, "Return load {load}", "That's not what happened.")
    expect tab.texts(css("dialog li"))
      == ["Icefield would hold 96 meals and 7 L.", "Río Blanco would hold 86 meals and 7.75 L."]
    tab.click("Return it")
    expect balance_at(ana, "Icefield") == (96, 7) and balance_at(ana, "Río Blanco") == (86, 7.75)
    expect days_left(ana) == 23
  })
}
