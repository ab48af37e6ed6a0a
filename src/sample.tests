// The expedition that most scenes start from. Base is Río Blanco.
//
//     Río Blanco ── Eléctrico ford ── Piedra ── Paso Marconi ── Icefield
//         │                             │
//     Forest trail ──── Toro ──── Paso del Viento
import calls { Edit, ExportCall, Seen }
import time
import server/scenarios { TestClient }
import ../share/sketch { Spot }
import ../share/supplies { Fuel, Liters, Meals, Needs, Stock }
import ../share/tallies { Kind, Tally }
import ../share/terrain { Terrain }
import ../share/words { Reason }
import ./accepting { Redrawn }
import ./accepting_all
import ./account { joined }
import ./camp_routes { Route }
import ./camps { Camp }
import ./entry { Status }
import ./entry_log
import ./forecasts { CampForecast }
import ./handing_in
import ./main { play }
import ./outlook
import ./people { invited }
import ./returning

// Records the camps and the routes, and returns Quim, the quartermaster.
pub fn map_the_valley() -> TestClient {
  (quim, _) = invited("quim", :quartermaster)
  for (name, east, south) in [
    ("Río Blanco", 95, 50), ("Piedra", 55, 10), ("Toro", 50, 90), ("Icefield", 5, 30),
  ] {
    _ = quim.send(Server.camps.add(camps.Details { name, spot: Spot { east, south } }))
  }

  add_route(quim, "Eléctrico ford", :river, "Río Blanco", "Piedra")
  add_route(quim, "Forest trail", :trail, "Toro", "Río Blanco")
  add_route(quim, "Paso del Viento", :pass, "Toro", "Piedra")
  add_route(quim, "Paso Marconi", :pass, "Piedra", "Icefield")
  quim
}

// Does that too, and accepts a count for each camp. They add up to 258 meals and 14.5 liters,
// and the party uses 12 meals and 0.75 liters a day.
pub fn stock_the_valley() -> TestClient {
  quim = map_the_valley()
  _ = quim.send(Server.outlook.set_needs(Edit<Needs?>.of(none, Needs { meals: 12, fuel: 0.75 })))
  for number in [
    count_at(quim, "Río Blanco", "2027-03-01", 50, 4),
    count_at(quim, "Piedra", "2027-02-22", 70, 1.5),
    count_at(quim, "Toro", "2027-02-28", 30, 1.25),
    count_at(quim, "Icefield", "2027-02-21", 108, 7.75),
  ] {
    accept(quim, number)
  }

  quim
}

// Plays a scene in the valley on 5 March, with Quim, Ana and Bo.
pub fn on_5_march(scene: fn(TestClient, TestClient, TestClient)) {
  play(() => {
    (quim, ana, bo) = (stock_the_valley(), joined("ana"), joined("bo"))
    scenarios.move_clock(scenarios.day * 4)
    scene(quim, ana, bo)
  })
}

// This camp has no route and no count.
pub fn add_lago(quim: TestClient) {
  _ = quim.send(Server.camps.add(camps.Details { name: "Lago" }))
}

pub fn add_route(quim: TestClient, name: Str, terrain: Terrain, from: Str, to: Str) {
  (from_id, to_id) = (camp_named(quim, from).id, camp_named(quim, to).id)
  quim.send(Server.camp_routes.add(camp_routes.Details { name, terrain, from: from_id, to: to_id }))
}

pub fn close(quim: TestClient, route: Str) {
  quim.send(Server.camp_routes.set_open(Seen.of(route_named(quim, route)), false))
}

pub fn remove_route(quim: TestClient, route: Str) {
  quim.send(Server.camp_routes.remove(Seen.of(route_named(quim, route))))
}

// Icefield's one route has to go before it can be packed up.
pub fn pack_up_icefield(quim: TestClient) {
  remove_route(quim, "Paso Marconi")
  quim.send(Server.camps.pack_up(Seen.of(camp_named(quim, "Icefield"))))
}

pub fn set_up_icefield_again(quim: TestClient) {
  quim.send(Server.camps.set_up_again(Seen.of(camp_named(quim, "Icefield"))))
  add_route(quim, "Paso Marconi", :pass, "Piedra", "Icefield")
}

pub fn days_left(member: TestClient) -> Int? {
  member.send(Server.outlook.overview()).expedition.map(it => it.days_left())
}

pub fn days_without(member: TestClient, route: Str) -> Int? {
  cut = [route_named(member, route).id]
  member.send(Server.outlook.overview()).expedition.map(it => it.without(cut).supply.days)
}

// The meals and the liters that a camp's count and loads add up to.
pub fn balance_at(member: TestClient, camp: Str) -> (Int, Liters) {
  balance = camp_named(member, camp).balance
  (balance.meals, balance.fuel)
}

pub fn numbers_in_use_at(member: TestClient, camp: Str) -> List<Int> {
  history = member.send(Server.entry_log.at_camp(camp_named(member, camp).id))
  history.filter(it => it.is_in_use).map(it => it.number)
}

pub fn is_waiting(member: TestClient, number: Int) -> Bool {
  member.send(Server.entry_log.one(number)).status is :waiting
}

// Of the entries after the valley's own four, in the order that they were handed in.
pub fn statuses(member: TestClient) -> List<Status> {
  member.send(Server.entry_log.list()).reversed()[4..].map(it => it.status)
}

pub fn camp_named(member: TestClient, name: Str) -> Camp {
  member.send(Server.camps.list()).first_where(it => it.details.name == name)
    else panic("no such camp")
}

pub fn route_named(member: TestClient, name: Str) -> Route {
  member.send(Server.camp_routes.list()).first_where(it => it.details.name == name)
    else panic("no such route")
}

// A scene starts on 2027-03-01.
pub fn tally_of(member: TestClient, camp: Str, day: Str, meals: Meals, fuel: Fuel) -> Tally {
  date = time.Date.parse(day) else panic("not a date")
  Tally { camp_id: camp_named(member, camp).id, date, stock: Stock { meals, fuel } }
}

pub fn count_at(member: TestClient, camp: Str, date: Str, meals: Meals, fuel: Fuel) -> Int {
  member.send(Server.handing_in.hand_in(tally_of(member, camp, date, meals, fuel)))
}

// With no camp to go to, the load was used up.
pub fn load_of(
  member: TestClient,
  from: Str,
  to: Str?,
  day: Str,
  meals: Meals,
  fuel: Fuel,
) -> Tally {
  kind: Kind = if to is some(name) { :carried(camp_named(member, name).id) } else { :used_up }
  Tally { ..tally_of(member, from, day, meals, fuel), kind }
}

pub fn carry(member: TestClient, from: Str, to: Str, day: Str, meals: Meals, fuel: Fuel) -> Int {
  member.send(Server.handing_in.hand_in(load_of(member, from, to, day, meals, fuel)))
}

pub fn use_up(member: TestClient, camp: Str, day: Str, meals: Meals, fuel: Fuel) -> Int {
  member.send(Server.handing_in.hand_in(load_of(member, camp, none, day, meals, fuel)))
}

pub fn correct(
  member: TestClient,
  number: Int,
  camp: Str,
  date: Str,
  meals: Meals,
  fuel: Fuel,
) -> Int {
  member.send(Server.handing_in.correct(number, tally_of(member, camp, date, meals, fuel)))
}

// The call that Accept would make on Quim's screen as it is now. If the entry isn't in the queue,
// nothing is sent as seen.
pub fn accept_call(quim: TestClient, number: Int) -> ExportCall<List<Redrawn>> {
  pending = quim.send(Server.forecasts.queue()).first_where(it => it.entry.number == number)
  Server.accepting.accept(number, Seen.of(pending?.at_camps else List<CampForecast>()))
}

pub fn accept(quim: TestClient, number: Int) { _ = quim.send(accept_call(quim, number)) }

// The call that Accept all would make on Quim's screen as it is now.
pub fn accept_all_call(quim: TestClient) -> ExportCall<List<Redrawn>> {
  numbers = quim.send(Server.forecasts.queue()).map(it => it.entry.number)
  forecast = quim.send(Server.accepting_all.if_all_accepted(numbers))
  Server.accepting_all.accept_all(numbers, Seen.of(forecast.after))
}

pub fn accept_all(quim: TestClient) { _ = quim.send(accept_all_call(quim)) }

pub fn return_call(quim: TestClient, number: Int, reason: Reason) -> ExportCall<()> {
  shown = quim.send(Server.entry_log.one(number))
  balances = quim.send(Server.returning.if_returned(number))
  Server.returning.send_back(Seen.of(shown), Seen.of(balances), reason)
}

pub fn send_back(quim: TestClient, number: Int, reason: Reason) {
  quim.send(return_call(quim, number, reason))
}

// ## Queues that several scenes start from
// The numbers are those that they get if the log has only the valley's own four counts.

// Counts 5 and 6.
pub fn count_piedra_and_toro(bo: TestClient) {
  _ = count_at(bo, "Piedra", "2027-03-04", 66, 1.5)
  _ = count_at(bo, "Toro", "2027-03-04", 28, 1.25)
}

// Load 5, and then those two as counts 6 and 7.
pub fn carry_and_count_two(ana: TestClient, bo: TestClient) {
  _ = carry(ana, "Icefield", "Río Blanco", "2027-03-02", 48, 4.5)
  count_piedra_and_toro(bo)
}

// Count 5, and load 6 from the next day.
pub fn count_toro_and_carry_there(ana: TestClient) {
  _ = count_at(ana, "Toro", "2027-03-04", 28, 1.25)
  _ = carry(ana, "Icefield", "Toro", "2027-03-05", 48, 4.5)
}

// Count 5, and load 6 from the same day.
pub fn count_icefield_and_then_carry(ana: TestClient, bo: TestClient) {
  _ = count_at(bo, "Icefield", "2027-03-02", 108, 7.75)
  _ = carry(ana, "Icefield", "Río Blanco", "2027-03-02", 48, 4.5)
}
