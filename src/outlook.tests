// The figures here were worked out by hand, from the valley in sample.tests.
import test_tabs { css }
import server/scenarios { anonymous, becomes_true, kill, start }
import ./account { joined, signed_in }
import ./handing_in
import ./main { play }
import ./sample { camp_named, close, count_at, stock_the_valley }

test "the headline is the smaller of food and fuel, and follows accepted counts"
    with scenarios, test_tabs {
  play(() => {
    (quim, ana) = (stock_the_valley(), joined("ana"))
    raided = count_at(ana, "Icefield", "2027-02-28", 29, 7.75)
    kill()
    start([])
    tab = ana.open_tab("/")
    expect tab.texts(css("h1")) == ["19 full days left"]
    expect tab.is_visible("Fuel runs out first. Every camp is within reach.")
    expect tab.texts(css(".gauge"))
      == ["Food 258 meals, at 12 a day 21 days", "Fuel 14.5 L, at 0.75 L a day 19 days"]
    expect tab.attribute(css(".gauge .short > div"), "style") == "width: 90%;"

    sample.accept(quim, raided)
    expect becomes_true(15s, () => tab.texts(css("h1")) == ["14 full days left"])
    expect tab.is_visible("Food runs out first. Every camp is within reach.")
  })
}

test "the headline counts only what can be reached from wherever base is"
    with scenarios, test_tabs {
  play(() => {
    quim = stock_the_valley()
    close(quim, "Paso Marconi")
    tab = quim.open_tab("/")
    expect tab.texts(css("h1")) == ["9 full days left"]
    expect tab.is_visible("Fuel runs out first. 3 of 4 camps are within reach.")

    quim.send(Server.camps.make_base(calls.Seen.of(camp_named(quim, "Icefield"))))
    tab.reload()
    expect tab.texts(css(".gauge strong")) == ["9 days", "10 days"]
    expect tab.is_visible("Food runs out first. Only base is within reach.")
  })
}

test "the headline says when food and fuel run out together" with scenarios, test_tabs {
  play(() => {
    quim = stock_the_valley()
    seen = quim.send(Server.outlook.overview()).needs
    _ = quim.send(Server.outlook.set_needs(Edit.of(seen, Needs { meals: 258, fuel: 14.5 })))
    tab = quim.open_tab("/")
    expect tab.texts(css("h1")) == ["1 full day left"]
    expect tab.is_visible("Food and fuel run out together. Every camp is within reach.")

    close(quim, "Paso Marconi")
    tab.reload()
    expect tab.is_visible("The supplies don't make up a day. 3 of 4 camps are within reach.")
  })
}

test "a new expedition has no figure until it has a base and daily needs"
    with scenarios, test_tabs {
  play(() => {
    leader = signed_in("admin")
    _ = leader.send(Server.camps.add(camps.Details { name: "Base" }))
    expect joined("ana").open_tab("/").is_visible("Nothing to work out yet")

    tab = leader.open_tab("/")
    tab.click("Set daily needs")
    tab.type("Meals a day", "0")
    tab.type("Liters of fuel a day", "0")
    tab.click("Save")
    expect tab.texts(css(".field-error"))
      == ["Enter a whole number from 1 to 100,000.", "Enter from 0.01 to 100,000 liters."]
    tab.type("Meals a day", "12")
    tab.type("Liters of fuel a day", "0.75")
    tab.click("Save")
    expect tab.texts(css("h1")) == ["0 full days left"]
  })
}

test "only a quartermaster sets the needs, and not over a change that they haven't seen"
    with scenarios, test_tabs {
  play(() => {
    (quim, ana) = (stock_the_valley(), joined("ana"))
    seen = quim.send(Server.outlook.overview()).needs
    feast = Server.outlook.set_needs(Edit.of(seen, Needs { meals: 99, fuel: 9 }))
    expect not ana.open_tab("/").is_visible("Change daily needs")
    expect ana.send(feast) fails e
      and e.message == "Only the quartermaster can set the daily needs."
    expect anonymous().send(Server.outlook.overview()) fails e and e.kind is :signed_out

    tab = quim.open_tab("/")
    tab.click("Change daily needs")
    tab.type("Meals a day", "18")
    tab.click("Save")
    expect tab.texts(css("h1")) == ["14 full days left"]
    expect signed_in("admin").send(feast) fails e and e.code == "changed_elsewhere"
  })
}

test "each route shows the days without it, with the costliest first" with scenarios, test_tabs {
  play(() => {
    tab = stock_the_valley().open_tab("/")
    expect tab.texts(css("tbody tr")) == [
      "Paso Marconi Piedra – Icefield −10 9 days Cuts off Icefield, leaving 150 meals and 6.75 L.",
      "Eléctrico ford Río Blanco – Piedra 19 days There's another way round.",
      "Forest trail Río Blanco – Toro 19 days There's another way round.",
      "Paso del Viento Piedra – Toro 19 days There's another way round.",
    ]
    expect tab.attribute(css("tbody .short > div"), "style") == "width: 47%;"
  })
}

test "once a route has closed, the others' figures allow for that" with scenarios, test_tabs {
  play(() => {
    quim = stock_the_valley()
    close(quim, "Forest trail")
    tab = quim.open_tab("/")
    expect tab.texts(css("tbody strong"))
      == ["Eléctrico ford", "Paso Marconi", "Paso del Viento", "Forest trail"]
    expect tab.texts(css(".days-without"))
      == ["−15 4 days", "−10 9 days", "−2 17 days", "Closed 19 days"]
    expect tab.is_visible("Cuts off Piedra, Toro, and Icefield, leaving 50 meals and 4 L.")
    expect tab.is_visible("Reopening it would add no days.")

    close(quim, "Eléctrico ford")
    close(quim, "Paso del Viento")
    tab.reload()
    expect tab.texts(css(".effect")) == [
      "It's already out of reach.",
      "Reopening it would make 17 days.",
      "Reopening it would make 6 days.",
      "Reopening it would add no days.",
    ]
  })
}

test "a second route between the same camps covers for the first" with scenarios, test_tabs {
  play(() => {
    quim = stock_the_valley()
    sample.add_route(quim, "Fixed ropes", :pass, "Icefield", "Piedra")
    tab = quim.open_tab("/")
    expect tab.texts(css(".days-without")) == List.filled(5, Text("19 days"))
    expect not tab.bounding_box("Cut Fixed ropes").overlaps(tab.bounding_box("Cut Paso Marconi"))
  })
}

test "the outlook names its weak spots, and tells a member of their returned count"
    with scenarios, test_tabs {
  play(() => {
    (quim, ana) = (stock_the_valley(), joined("ana"))
    sample.add_lago(quim)
    _ = count_at(ana, "Lago", "2027-02-27", 5, 1)
    returned = count_at(ana, "Toro", "2027-03-01", 900, 1)
    sample.send_back(quim, returned, "900?")
    expect quim.open_tab("/").count(css(".returned")) == 0

    tab = ana.open_tab("/")
    expect tab.texts(css(".cautions li")) == [
      "Uncounted, and taken as empty: Lago.",
      "Last counted over a week ago: Icefield.",
      "1 count is waiting for review.",
    ]
    expect tab.texts(css(".returned"))
      == ["Your count of Toro from Mar 1, 2027 was returned. See why"]
    ana.send(Server.handing_in.withdraw(returned))
    expect becomes_true(15s, () => tab.count(css(".returned")) == 0)
  })
}

test "a member tries cutting several routes on the map, which changes nothing"
    with scenarios, test_tabs {
  play(() => {
    (_, tab) = (stock_the_valley(), joined("ana").open_tab("/"))
    expect tab.texts(css(".pin")) == [
      "Río Blanco (base) 50 meals · 4 L",
      "Piedra 70 meals · 1.5 L",
      "Toro 30 meals · 1.25 L",
      "Icefield 108 meals · 7.75 L",
    ]

    tab.click("Cut Eléctrico ford")
    expect tab.texts(css(".answer")) == ["19 days"]
    tab.type("Routes to cut", "viento")
    tab.click(test_tabs.role(:option, name: "Paso del Viento"))
    expect tab.texts(css(".forecast p")) == [
      "That would leave",
      "6 days",
      "80 meals and 5.25 L of fuel",
      "Out of reach: Piedra and Icefield",
    ]
    expect tab.texts(css(".pin.faded b")) == ["Piedra", "Icefield"]
    expect tab.texts(css("h1")) == ["19 full days left"]

    tab.click("Cut Eléctrico ford")
    expect tab.texts(css(".answer")) == ["19 days"] and tab.count(css(".pin.faded")) == 0
  })
}

test "the map draws a closed route as broken, between its own two camps" with scenarios, test_tabs {
  play(() => {
    quim = stock_the_valley()
    close(quim, "Paso Marconi")
    tab = quim.open_tab("/")
    expect tab.attribute(css("path.broken"), "d") == "M 55 10 Q 30 20 5 30"
    expect tab.attribute(css(".pin.faded"), "style") == "left: 5%; top: 30%;"
    expect tab.is_disabled("Paso Marconi is closed")
  })
}

test "a camp that's packed up leaves the outlook, and can't be counted" with scenarios, test_tabs {
  play(() => {
    quim = stock_the_valley()
    sample.remove_route(quim, "Paso Marconi")
    quim.send(Server.camps.pack_up(calls.Seen.of(camp_named(quim, "Icefield"))))
    tab = quim.open_tab("/")
    expect tab.texts(css("h1")) == ["9 full days left"] and not tab.screen().contains("Icefield")
    expect count_at(quim, "Icefield", "2027-03-01", 1, 1) fails e
      and e.message == "That camp has been packed up."
  })
}
