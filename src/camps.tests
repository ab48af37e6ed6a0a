import test_tabs { css }
import server/scenarios { anonymous }
import ./account { joined, signed_in }
import ./main { play }

test "the first camp becomes base, and no two share a name" with scenarios, test_tabs {
  play(() => {
    tab = signed_in("admin").open_tab("/")
    for name in ["Río Blanco", "Piedra", " RÍO BLANCO"] {
      tab.type("Name", name)
      tab.click("Add camp")
    }

    expect tab.is_visible("There's already a camp with that name.")
    expect tab.texts(css("main li")) == ["Río Blanco Base", "Piedra"]
  })
}

test "a member can't add a camp, and a stranger can't see them" with scenarios {
  play(() => {
    expect joined("ana").send(Server.camps.add(Details { name: "Piedra" })) fails e
      and e.message == "Only the quartermaster can add a camp."
    expect anonymous().send(Server.camps.list()) fails e and e.kind is :signed_out
  })
}
