import test_tabs { css }
import server/scenarios { anonymous }
import ../share/sketch { Spot }
import ./account { joined, signed_in }
import ./main { play }
import ./sample { count_at, stock_the_valley }

test "the first camp becomes base, and no two share a name" with scenarios, test_tabs {
  play(() => {
    tab = signed_in("admin").open_tab("/camps")
    expect tab.is_visible("The quartermaster hasn't recorded any camps yet.")
    for name in ["Río Blanco", "Piedra", " RÍO BLANCO"] {
      tab.click("Add a camp")
      tab.type("Name", name)
      tab.click("Add camp")
    }

    expect tab.is_visible("There's already a camp with that name.")
    tab.click("Cancel")
    expect tab.texts(css("tbody .row")) == ["Río Blanco Base", "Piedra"]
  })
}

test "a quartermaster renames a camp, moves base there, and packs up the old one"
    with scenarios, test_tabs {
  play(() => {
    quim = signed_in("admin")
    old_base = quim.send(Server.camps.add(Details { name: "Río Blanco" }))
    tab = quim.open_tab("/camps/{quim.send(Server.camps.add(Details { name: "Piedar" }))}")
    tab.click("Edit")
    tab.type("Name", "río blanco")
    tab.click("Save")
    expect tab.is_visible("There's already a camp with that name.")
    tab.type("Name", "Piedra")
    tab.click("Save")
    tab.click("Make this base")
    tab.click("Move base")

    tab.visit("/camps/{old_base}")
    tab.click("Pack up")
    expect tab.has_text(css("dialog"), "It's taken as empty.")
    tab.click("Pack it up")
    tab.visit("/camps")
    expect tab.texts(css("tbody .row")) == ["Río Blanco Packed up", "Piedra Base"]
    tab.click("Río Blanco")
    tab.click("Set up again")
    expect not tab.is_visible("Packed up")
  })
}

test "base can't be packed up, or moved to a camp that has been" with scenarios {
  play(() => {
    quim = signed_in("admin")
    for name in ["Base", "Lake"] { _ = quim.send(Server.camps.add(Details { name })) }
    [base, lake] = quim.send(Server.camps.list()) else never
    expect quim.send(Server.camps.pack_up(Seen.of(base))) fails e
      and e.message.starts_with("Move base")

    quim.send(Server.camps.pack_up(Seen.of(lake)))
    expect quim.send(Server.camps.make_base(Seen.of(lake))) fails e
      and e.code == "changed_elsewhere"
    packed = quim.send(Server.camps.one(lake.id))
    expect quim.send(Server.camps.make_base(Seen.of(packed))) fails e
      and e.message.starts_with("Set this camp up")
  })
}

test "a camp can't be packed up from an older screen, and stays packed up when it's edited"
    with scenarios {
  play(() => {
    quim = signed_in("admin")
    for name in ["Base", "Lake"] { _ = quim.send(Server.camps.add(Details { name })) }
    empty = sample.camp_named(quim, "Lake")
    sample.accept(quim, count_at(quim, "Lake", "2027-03-01", 40, 2))
    expect quim.send(Server.camps.pack_up(Seen.of(empty))) fails e and e.code == "changed_elsewhere"

    quim.send(Server.camps.pack_up(Seen.of(sample.camp_named(quim, "Lake"))))
    _ = quim.send(Server.camps.update(empty.id, Edit.of(empty.details, Details { name: "Lago" })))
    expect not sample.camp_named(quim, "Lago").is_standing
  })
}

test "a member can only look at the camps, and a stranger can't do that" with scenarios, test_tabs {
  play(() => {
    (quim, ana) = (signed_in("admin"), joined("ana"))
    camp = ana.send(Server.camps.one(quim.send(Server.camps.add(Details { name: "Base" }))))
    expect not ana.open_tab("/camps").is_visible("Add a camp")
    expect not ana.open_tab("/camps/{camp.id}").is_visible("Edit")

    (seen, renamed) = (Seen.of(camp), Details { name: "Mine" })
    expect ana.send(Server.camps.add(renamed)) fails e
      and e.message == "Only the quartermaster can add a camp."
    expect ana.send(Server.camps.update(camp.id, Edit.of(camp.details, renamed))) fails e
      and e.kind is :forbidden
    for call in [
      Server.camps.make_base(seen),
      Server.camps.pack_up(seen),
      Server.camps.set_up_again(seen),
    ] {
      expect ana.send(call) fails e and e.kind is :forbidden
    }

    expect anonymous().send(Server.camps.list()) fails e and e.kind is :signed_out
  })
}

test "each camp shows its latest accepted count, and lists the others" with scenarios, test_tabs {
  play(() => {
    (quim, ana) = (stock_the_valley(), joined("ana"))
    sample.accept(quim, count_at(ana, "Toro", "2027-02-10", 90, 9))
    _ = count_at(ana, "Toro", "2027-03-01", 2, 0.2)
    _ = quim.send(Server.camps.add(Details { name: "Lago" }))

    tab = ana.open_tab("/camps")
    expect tab.texts(css("tbody tr")) == [
      "Río Blanco Base 50 4 L today",
      "Piedra 70 1.5 L 7 days ago",
      "Toro 30 1.25 L yesterday",
      "Icefield 108 7.75 L 8 days ago",
      "Lago – – No accepted count",
    ]
    expect tab.texts(css(".status.warning")) == ["8 days ago"]

    tab.click("Toro")
    expect tab.texts(css(".stats dd")) == ["30", "1.25 L", "yesterday"]
    expect tab.texts(css("tbody .badge")) == ["Waiting", "In use", "Superseded"]
    tab.click("Toro, count 5")
    expect tab.is_visible("This isn't used, since Toro has a newer accepted count.")
  })
}

test "a camp is placed by pointing at the map, or with a slider" with scenarios, test_tabs {
  play(() => {
    leader = signed_in("admin")
    tab = leader.open_tab("/camps")
    tab.click("Add a camp")
    tab.type("Name", "Toro")
    ground = tab.bounding_box(css(".ground"))
    tab.point_at(css(".ground"), ground.width * 0.2, ground.height * 0.75)
    tab.pointer_down()
    tab.pointer_up()
    expect tab.value("West to east") == "20"
    tab.type("West to east", "35")
    tab.click("Add camp")
    expect sample.camp_named(leader, "Toro").details.spot == Spot { east: 35, south: 75 }
  })
}

test "a camp's screen keeps up past midnight, and starts a count for that camp"
    with scenarios, test_tabs {
  play(() => {
    quim = stock_the_valley()
    scenarios.wait(17h + 55m)  // It's now five to midnight in Patagonia.
    toro = sample.camp_named(quim, "Toro").id
    tab = quim.open_tab("/camps/{toro}")
    expect tab.is_visible("yesterday")
    scenarios.wait(7m)
    expect tab.is_visible("2 days ago")
    tab.click("Hand in a count")
    expect tab.value("Camp") == toro and tab.value("Counted on") == ""
  })
}
