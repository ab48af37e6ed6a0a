// Which camps can be reached from base. Camps are given by their ids.

// The camps at the two ends of a route, which can be walked either way.
pub data Link { from: Text, to: Text }

// Returns base, and then each other camp that the links lead to.
pub fn reachable(base: Str, links: [Link]) -> List<Text> {
  claim is_walkable(result, base, links)

  // No link leads to a camp that's left out.
  claim every link in links { result.has(link.from) == result.has(link.to) }

  // The headline's "3 of 4 camps" goes by the list's size.
  claim result.all_distinct(camp => camp)
  claim terminates

  var reached: List<Text> = [base]
  loop {
    decreases links.count(link => not (reached.has(link.from) and reached.has(link.to)))

    link =
      links.first_where(link => reached.has(link.from) != reached.has(link.to)) else return reached
    reached.push(if reached.has(link.from) { link.to } else { link.from })
  }
}

// The camps start at base, and each of the others has a link to an earlier one.
pub spec fn is_walkable(camps: [Text], base: Str, links: [Link]) -> Bool {
  camps.size > 0 and camps[0] == base and every i in 1..camps.size {
    any j in 0..i { are_joined(camps[j], camps[i], links) }
  }
}

spec fn are_joined(one: Str, other: Str, links: [Link]) -> Bool {
  any link in links {
    (link.from == one and link.to == other) or (link.from == other and link.to == one)
  }
}

// Whatever can be reached with some of the links can be reached with all of them.
pub proof fn fewer_links_reach_no_further(base: Str, fewer: [Link], links: [Link]) {
  require every link in fewer { links.has(link) }
  claim every camp in reachable(base, fewer) { reachable(base, links).has(camp) }

  near = reachable(base, fewer)
  walk_stays_within(near, near.size, base, fewer, reachable(base, links))
}

// A walk can't leave a set of camps that no link leads out of. This goes by induction on its steps.
proof fn walk_stays_within(walk: [Text], steps: Int, base: Str, links: [Link], camps: [Text]) {
  require is_walkable(walk, base, links) and 0 <= steps <= walk.size and camps.has(base)
  require every link in links { camps.has(link.from) == camps.has(link.to) }
  claim every i in 0..steps { camps.has(walk[i]) }

  if steps > 0 { walk_stays_within(walk, steps - 1, base, links, camps) }
}
