import test_tabs { css }
import server/scenarios { anonymous, becomes_true }
import ./account { joined }
import ./camps
import ./main { play }
import ./sample { add_route, camp_named, map_the_valley, route_named }

test "a route needs a name of its own, and two standing camps" with scenarios {
  play(() => {
    quim = map_the_valley()
    expect add_route(quim, "paso marconi", :pass, "Toro", "Icefield") fails e
      and e.message == "There's already a route with that name."
    expect add_route(quim, "Loop", :trail, "Toro", "Toro") fails e
      and e.message == "Choose two different camps."
    to_nowhere = Details { name: "Lost", from: camp_named(quim, "Toro").id, to: "nowhere" }
    expect quim.send(Server.camp_routes.add(to_nowhere)) fails e and e.message == "Choose a camp."

    pack_up = Server.camps.pack_up(Seen.of(camp_named(quim, "Icefield")))
    expect quim.send(pack_up) fails e
      and e.message == "Remove this camp's routes before you pack it up."
    quim.send(Server.camp_routes.remove(Seen.of(route_named(quim, "Paso Marconi"))))
    quim.send(pack_up)
    expect add_route(quim, "Col", :pass, "Icefield", "Toro") fails e
      and e.message == "That camp has been packed up."
  })
}

test "a Close that arrives late doesn't undo a newer Reopen" with scenarios {
  play(() => {
    quim = map_the_valley()
    late_close = Server.camp_routes.set_open(Seen.of(route_named(quim, "Forest trail")), false)
    for is_open in [false, true] {
      quim.send(Server.camp_routes.set_open(Seen.of(route_named(quim, "Forest trail")), is_open))
    }

    expect quim.send(late_close) fails e and e.code == "changed_elsewhere"
    expect route_named(quim, "Forest trail").is_open
  })
}

test "a closed route stays closed when it's edited, and can't be removed from an older screen"
    with scenarios {
  play(() => {
    quim = map_the_valley()
    seen = route_named(quim, "Forest trail")
    sample.close(quim, "Forest trail")
    _ = quim.send(Server.camp_routes.update(seen.id, Edit.of(seen.details, Details {
      ..seen.details,
      note: "Flooded",
    })))

    expect quim.send(Server.camp_routes.remove(Seen.of(seen))) fails e
      and e.code == "changed_elsewhere"
    expect not route_named(quim, "Forest trail").is_open
  })
}

test "a member can't change a route, and a stranger can't see one" with scenarios {
  play(() => {
    (_, ana) = (map_the_valley(), joined("ana"))
    route = route_named(ana, "Forest trail")
    renamed = Details { ..route.details, name: "Mine" }
    for call in [
      Server.camp_routes.add(renamed),
      Server.camp_routes.set_open(Seen.of(route), false),
      Server.camp_routes.remove(Seen.of(route)),
    ] {
      expect ana.send(call) fails e and e.message.starts_with("Only the quartermaster can")
    }

    expect ana.send(Server.camp_routes.update(route.id, Edit.of(route.details, renamed))) fails e
      and e.kind is :forbidden
    expect anonymous().send(Server.camp_routes.list()) fails e and e.kind is :signed_out
  })
}

// ## Through the page

test "a quartermaster adds, edits and removes routes" with scenarios, test_tabs {
  play(() => {
    tab = map_the_valley().open_tab("/routes")
    tab.click("Add a route")
    tab.type("Name", "Túnel wire")
    tab.type("From", "Toro")
    tab.type("To", "Toro")
    tab.click("Add route")
    expect tab.is_visible("Choose two different camps.")
    tab.type("To", "Icefield")
    tab.click("Add route")

    tab.click("More for Paso Marconi")
    tab.click("Edit")
    tab.type("From", "Río Blanco")
    tab.click("Save")
    tab.click("More for Forest trail")
    tab.click("Remove")
    tab.click("Remove route")
    expect tab.texts(css(".titled")) == [
      "Eléctrico ford Río Blanco – Piedra",
      "Paso del Viento Piedra – Toro",
      "Paso Marconi Río Blanco – Icefield",
      "Túnel wire Toro – Icefield",
    ]
  })
}

test "a member's list follows a closing, and has no buttons" with scenarios, test_tabs {
  play(() => {
    (quim, ana) = (map_the_valley().open_tab("/routes"), joined("ana").open_tab("/routes"))
    quim.click("Close Forest trail")
    expect becomes_true(15s, () => ana.texts(css(".status")) == ["Open", "Closed", "Open", "Open"])
    expect ana.count(css("tbody button")) == 0 and not ana.is_visible("Add a route")
    quim.click("Reopen Forest trail")
    expect not quim.is_visible("Closed")
  })
}

test "the list has a Conditions column only while some route has a note" with scenarios, test_tabs {
  play(() => {
    quim = map_the_valley()
    tab = quim.open_tab("/routes")
    expect not tab.is_visible("Conditions")
    for (note, is_shown) in [("Waist deep", true), (" ", false)] {
      route = route_named(quim, "Eléctrico ford")
      _ = quim.send(Server.camp_routes.update(route.id, Edit.of(route.details, Details {
        ..route.details,
        note,
      })))

      expect becomes_true(15s, () => tab.is_visible("Conditions") == is_shown)
      expect tab.is_visible("Waist deep") == is_shown
    }
  })
}
