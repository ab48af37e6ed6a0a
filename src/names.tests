// The rules compare names as the code does, so only these tests say whether that's how a reader
// would.
import calls { Edit }
import test_tabs
import test_tabs { css }
import unicode
import server/scenarios { TestClient }
import ./account { UserName, joined }
import ./camp_routes
import ./camps
import ./entry_log
import ./main { play }
import ./people
import ./sample { add_route, camp_named, map_the_valley, route_named }

// Ways to type a name that leave it the same to a reader.
table Gap  | text: Str {
  space    | " "
  two      | "  "
  tab      | "\t"
  line     | "\n"
  no_break | "\u{a0}"
  padded   | " \u{200b} "
}

table Unseen  | text: Str {
  nothing     | ""
  zero_width  | "\u{200b}"
  joiner      | "\u{200d}"
  soft_hyphen | "\u{ad}"
  direction   | "\u{200e}"
}

data Disguise {
  before: Gap?,
  between: Gap,
  after: Gap?,
  after_each_letter: Unseen,
  is_in_capitals: Bool,
  has_loose_accents: Bool,
}

fn Disguise.of(self, name: Str) -> Text {
  cased = if @is_in_capitals { unicode.upper(name) } else { Text(name) }
  var typed = Text(@before?.text else "")
  for letter in (if @has_loose_accents { unicode.nfd(cased) } else { cased }).chars {
    typed.add(if letter == ' ' { Text(@between.text) } else { "{letter}{@after_each_letter.text}" })
  }

  "{typed}{@after?.text else ""}"
}

// Each way of giving something a name.
type Naming = new_camp | edited_camp | new_route | edited_route | invitation | own_name

fn give_name(quim: TestClient, naming: Naming, name: Text) {
  (camp, route) = (camp_named(quim, "Toro"), route_named(quim, "Forest trail"))
  match naming {
    :new_camp => _ = quim.send(Server.camps.add(camps.Details { name }))
    :edited_camp =>
      _ = quim.send(Server.camps.update(camp.id, Edit.of(camp.details, camps.Details { name })))
    :new_route => add_route(quim, name, :pass, "Toro", "Icefield")
    :edited_route => {
      renamed = camp_routes.Details { ..route.details, name }
      _ = quim.send(Server.camp_routes.update(route.id, Edit.of(route.details, renamed)))
    }
    :invitation => quim.send(Server.people.invite(name, "bo@example.com", :member))
    :own_name => _ = quim.send(Server.account.rename(Edit<UserName>.of("quim", name)))
  }
}

test "a name is granted unless it reads as a taken one, or as none at all" (disguise: Disguise)
    with scenarios {
  naming = each(Naming.all)
  play(() => {
    quim = map_the_valley()
    quim.send(Server.people.invite("Inés Paz", "ines@example.com", :member))
    taken = match naming {
      :new_camp | :edited_camp => "Río Blanco"
      :new_route | :edited_route => "Paso Marconi"
      :invitation | :own_name => "Inés Paz"
    }

    expect give_name(quim, naming, disguise.of(taken)) fails e and e.message.contains("already")
    expect give_name(quim, naming, disguise.of("\u{ad}")) fails e and e.message == "Enter a name."
    give_name(quim, naming, disguise.of("{taken} 2"))
  })
}

test "a second space doesn't make a new name for a camp or a route" with scenarios {
  play(() => {
    quim = map_the_valley()
    expect quim.send(Server.camps.add(camps.Details { name: "Río  Blanco" })) fails e
      and e.message == "There's already a camp with that name."
    expect add_route(quim, "Paso  Marconi", :pass, "Toro", "Icefield") fails e
      and e.message == "There's already a route with that name."
  })
}

test "a member can't take another's name, and hand in a count under it" with scenarios, test_tabs {
  play(() => {
    (quim, ana, _) = (map_the_valley(), joined("ana"), joined("bo"))
    tab = ana.open_tab("/account")
    tab.type("Your name", "bo")
    tab.click("Change name")
    number = sample.count_at(ana, "Toro", "2027-03-01", 900, 9)
    expect quim.send(Server.entry_log.one(number)).author == "ana"
    expect tab.has_text(css("main"), "There's already a person with that name.")
  })
}
