// Finds the layering rules that contradict each other, which are those that run in a loop. Layers
// and rules are only numbers here.

// One rule's demand that the layer `under` is drawn before the layer `over`.
pub data Link { under: Size, over: Size, rule: Size }

// Whether `chain` climbs from one layer to another, each link starting where the last one ended.
pub spec fn is_chain(chain: [Link], links: [Link], from: Int, to: Int) -> Bool {
  if chain.is_empty() { return from == to }
  chain[0].under == from
    and chain[chain.size - 1].over == to
    and (every link in chain { links.has(link) })
    and (every i in 1..chain.size { chain[i - 1].over == chain[i].under })
}

// A loop climbs back to the layer that it started from, so no order can keep all of its links.
pub spec fn is_loop(chain: [Link], links: [Link]) -> Bool {
  chain.size > 0 and is_chain(chain, links, chain[0].under, chain[0].under)
}

pub spec fn is_in_a_loop(link: Link, links: [Link]) -> Bool {
  any chain: List<Link> { is_chain(chain, links, link.over, link.under) }
}

// Whether no link leads out of `above`, which has one layer and not the other.
pub spec fn cuts_off(above: [Size], links: [Link], inside: Size, outside: Size) -> Bool {
  above.has(inside) and not above.has(outside) and every link in links {
    if above.has(link.under) { above.has(link.over) }
  }
}

pub spec fn has_no_way_back(link: Link, links: [Link]) -> Bool {
  any above: List<Size> { cuts_off(above, links, link.over, link.under) }
}

// Returns enough loops to name every link that's in one.
pub fn find_loops(links: [Link]) -> List<List<Link>> {
  claim every found in result { is_loop(found, links) }
  claim every link in links {
    if is_in_a_loop(link, links) { is_named(link, result) }
  }

  claim every link in links { is_named(link, result) or has_no_way_back(link, links) }
  claim never panics
  claim terminates

  var loops = List<List<Link>>()
  for link in links {
    if is_named(link, loops) { continue }
    way_back = shortest_chain(links, link.over, link.under) else continue
    loops.push(way_back + [link])
  }

  loops
}

pub fn is_named(link: Link, loops: [List<Link>]) -> Bool { loops.any(found => found.has(link)) }

fn shortest_chain(links: [Link], from: Size, to: Size) -> List<Link>? {
  claim if result is some(chain) { is_chain(chain, links, from, to) }
  claim if result is none {
    every chain: List<Link> { not is_chain(chain, links, from, to) }
  }

  claim if result is none {
    any above: List<Size> { cuts_off(above, links, from, to) }
  }

  claim never panics
  claim terminates

  var reached = Map<Size, List<Link>>()
  reached[from] = []
  while not reached.has(to) {
    invariant reached.has(from)
    invariant every layer, chain in reached { is_chain(chain, links, from, layer) }
    decreases links.count(link => not reached.has(link.over))

    exits = links.filter(link => reached.has(link.under) and not reached.has(link.over))
    nearest = exits.min_by(link => reached[link.under].size) else {
      prove every chain: List<Link> { not is_chain(chain, links, from, to) } by {
        no_way_out(reached, chain, links, from, to)
      }

      prove cuts_off(reached.keys(), links, from, to)
      return none
    }

    reached[nearest.over] = reached[nearest.under] + [nearest]
  }

  reached[to]
}

// If no link leaves the layers that were reached, then no chain does.
proof fn no_way_out(
  reached: Map<Size, List<Link>>,
  chain: [Link],
  links: [Link],
  from: Size,
  to: Size,
) {
  require reached.has(from)
  require every link in links {
    if reached.has(link.under) { reached.has(link.over) }
  }

  claim if is_chain(chain, links, from, to) { reached.has(to) }

  if chain.last() is some(last) {
    no_way_out(reached, chain[..chain.size - 1], links, from, last.under)
  }
}
