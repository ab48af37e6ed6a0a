// People tell camps and routes apart by their names, so no two may read the same.
import server/scenarios
import ./camps
import ./main { play }
import ./sample { add_route, map_the_valley }

test "a second space doesn't make a new name for a camp or a route" with scenarios {
  play(() => {
    quim = map_the_valley()
    expect quim.send(Server.camps.add(camps.Details { name: "Río  Blanco" })) fails e
      and e.message == "There's already a camp with that name."
    expect add_route(quim, "Paso  Marconi", :pass, "Toro", "Icefield") fails e
      and e.message == "There's already a route with that name."
  })
}
