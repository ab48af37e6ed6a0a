// For each route, what would be left without it. This is the app's main answer, and the page only
// puts it into words.
import ./expedition { Expedition, Outlook, Way }
import ./network { Link }
import ./supplies { Supply }

pub type Effect =
  | closed(days_if_reopened: Int)
  | out_of_reach
  | another_way_round
  | cuts_off(camp_ids: List<Text>)

pub data Cut { way: Way, left: Supply, effect: Effect }

pub fn of_each_route(plan: Expedition) -> List<Cut> {
  claim is_permutation(result.map(cut => cut.way), plan.ways)
  claim every cut in result { is_true_of(plan, cut) }

  // The costliest routes come first, and those that are already closed come last.
  claim every i in 1..result.size { may_come_before(result[i - 1], result[i]) }

  // The party is never told that it would gain by losing a route.
  claim every cut in result { cut.left.days <= plan.days_left() }

  now = plan.without([])
  plan.ways
    .map(way => cut_of(plan, now, way))
    .sorted_by(cut => (not cut.way.is_open, cut.left.days))
}

fn cut_of(plan: Expedition, now: Outlook, way: Way) -> Cut {
  proved require plan.without([]) returns _ and identical(now, plan.without([]))
  proved require plan.ways.has(way)
  claim result.way == way and is_true_of(plan, result)
  claim result.left.days <= now.supply.days

  proof expedition.losing_routes_never_adds_days(plan, [], [way.route_id])
  then = plan.without([way.route_id])
  effect = if way.is_open {
    loss(way.link, now.reached, then.reached)
  } else {
    :closed(plan.with_reopened(way.route_id).days_left())
  }

  Cut { way, left: then.supply, effect }
}

// `now` and `then` are the camps that can be reached with the link and without it.
fn loss(link: Link, now: [Text], then: [Text]) -> Effect {
  proved require now.has(link.from) == now.has(link.to)
  claim is_loss(result, link, now, then)

  if not now.has(link.from) { return :out_of_reach }
  lost = now.filter(id => not then.has(id))
  if lost.is_empty() { :another_way_round } else { :cuts_off(lost) }
}

spec fn is_true_of(plan: Expedition, cut: Cut) -> Bool {
  Way { route_id, link, is_open } = cut.way
  cut.left == plan.without([route_id]).supply
    and if is_open {
      is_loss(cut.effect, link, plan.without([]).reached, plan.without([route_id]).reached)
    } else {
      cut.effect == :closed(plan.with_reopened(route_id).days_left())
    }
}

spec fn is_loss(effect: Effect, link: Link, now: [Text], then: [Text]) -> Bool {
  match effect {
    :closed(_) => false
    :out_of_reach => not now.has(link.from) and not now.has(link.to)
    :another_way_round => now.has(link.from)
      and now.has(link.to)
      and every id in now { then.has(id) }
    :cuts_off(lost) => lost.size > 0
      and every id: Text { lost.has(id) == (now.has(id) and not then.has(id)) }
  }
}

spec fn may_come_before(one: Cut, next: Cut) -> Bool {
  if one.way.is_open == next.way.is_open {
    one.left.days <= next.left.days
  } else {
    one.way.is_open
  }
}
