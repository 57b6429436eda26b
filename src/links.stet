// Which definitions lean on which, and the chains that this makes. Definitions are just numbers
// here: `targets[n]` has those that definition n mentions.
import graph

pub type Links { pub readonly targets: List<List<Size>> }
  where targets.all(row => row.all(target => target < targets.size))

pub fn Links.new(take targets: List<List<Size>>) -> Links {
  require targets.all(row => row.all(target => target < targets.size))
  claim result.targets == targets

  Links { targets }
}

// Each definition in a chain leans on the next.
pub spec fn Links.is_chain(self, chain: [Size]) -> Bool {
  chain.size >= 1
    and (every each in chain { each < @targets.size })
    and every at in 1..chain.size { @targets[chain[at - 1]].has(chain[at]) }
}

// Whether one definition is another, or leans on it through a chain of any length.
pub spec fn Links.leads(self, from: Int, to: Int) -> Bool {
  any chain: [Size] {
    @is_chain(chain) and chain[0] == from and chain[chain.size - 1] == to
  }
}

// A circle is a chain that comes back to where it started.
pub spec fn Links.is_circle(self, chain: [Size], start: Int) -> Bool {
  @is_chain(chain) and chain.size >= 2 and chain[0] == start and chain[chain.size - 1] == start
}

// The definitions that are reached from the first one, nearest first. `parents[n]` is the position
// in `reached` of the one that `reached[n]` was reached from.
pub data Search { reached: List<Size>, parents: List<Size> }

spec fn Links.is_search(self, search: Search) -> Bool {
  search.reached.size == search.parents.size
    and search.reached.size >= 1
    and (every each in search.reached { each < @targets.size })
    and every at in 1..search.reached.size {
      search.parents[at] < at
        and @targets[search.reached[search.parents[at]]].has(search.reached[at])
    }
}

// In a search against the links, each definition leans on the one that it was reached from.
pub spec fn Links.is_search_against(self, search: Search) -> Bool {
  search.reached.size == search.parents.size
    and search.reached.size >= 1
    and (every each in search.reached { each < @targets.size })
    and every at in 1..search.reached.size {
      search.parents[at] < at
        and @targets[search.reached[at]].has(search.reached[search.parents[at]])
    }
}

// Follows every link from `start`, apart from those that lead to a group below `lowest`.
fn Links.search(self, start: Size, groups: [Size], lowest: Size) -> Search {
  require start < @targets.size, groups.size == @targets.size
  claim @is_search(result) and result.reached[0] == start
  claim every source in result.reached {
    every target in @targets[source] { groups[target] < lowest or result.reached.has(target) }
  }

  var search = Search { reached: [start], parents: [0] }
  var seen = List.filled(@targets.size, false)
  var next = 0
  seen[start] = true
  while next < search.reached.size {
    // Every link from a definition that's done has been followed, and in the end they're all done.
    invariant every at in 0..next {
      every target in @targets[search.reached[at]] { groups[target] < lowest or seen[target] }
    }

    source = search.reached[next]
    for done, target in @targets[source] {
      invariant seen.size == @targets.size and every each in 0..seen.size {
        if seen[each] { search.reached.has(each) }
      }

      invariant every other in @targets[source][..done] { groups[other] < lowest or seen[other] }

      if groups[target] < lowest or seen[target] { continue }
      seen[target] = true
      search.reached.push(target)
      search.parents.push(next)
    }

    next += 1
  }

  search
}

// The way back to the start of a search from the definition at one of its positions.
pub fn Search.chain_from(self, position: Size) -> List<Size> {
  require position < @reached.size
  claim result.size >= 1
    and result[0] == @reached[position]
    and result[result.size - 1] == @reached[0]
  claim every links: Links {
    if links.is_search(self) { links.is_chain(result.reversed()) }
  }

  claim every links: Links {
    if links.is_search_against(self) { links.is_chain(result) }
  }

  var backward: List<Size> = [@reached[position]], at = position
  while at > 0 {
    invariant at < @reached.size and backward[backward.size - 1] == @reached[at]

    at = @parents[at]
    backward.push(@reached[at])
  }

  backward
}

// No link leads to a higher group, so a circle can't leave the group that it starts in.
spec fn Links.is_grouped(self, groups: [Size]) -> Bool {
  groups.size == @targets.size and every source in 0..@targets.size {
    every target in @targets[source] { groups[target] <= groups[source] }
  }
}

// Groups the definitions that lean on each other. This keeps a search for a circle short.
fn Links.groups(self) -> List<Size> {
  claim @is_grouped(result)

  components = graph.Graph
    .of(@targets, (edges, row) => for target in row { edges.add(target) })
    .strongly_connected_components()
  groups: List<Size> = components.labels.map(label => Int(label))
  for source, row in @targets {
    if row.any(target => groups[target] > groups[source]) {
      panic("components are in dependency order")
    }
  }

  groups
}

proof fn Links.descends(self, groups: [Size], chain: [Size], from: Int, to: Int) {
  require @is_grouped(groups), @is_chain(chain), 0 <= from <= to < chain.size
  claim groups[chain[to]] <= groups[chain[from]]

  if from < to { @descends(groups, chain, from, to - 1) }
}

// A search has followed a chain as far as that stays in the groups that it was allowed.
proof fn Links.follows(self, reached: [Size], groups: [Size], lowest: Int, chain: [Size], to: Int) {
  require groups.size == @targets.size,
    @is_chain(chain),
    0 <= to < chain.size,
    reached.has(chain[0])
  require every each in reached { each < @targets.size }
  require every each in chain { groups[each] >= lowest }
  require every source in reached {
    every target in @targets[source] { groups[target] < lowest or reached.has(target) }
  }

  claim reached.has(chain[to])

  if to > 0 { @follows(reached, groups, lowest, chain, to - 1) }
}

// A shortest circle through a definition.
fn Links.circle_through(self, start: Size, groups: [Size]) -> List<Size>? {
  require start < @targets.size
  proved require @is_grouped(groups)
  claim if result is some(circle) { @is_circle(circle, start) }
  claim if result is none {
    every chain: [Size] { not @is_circle(chain, start) }
  }

  search = @search(start, groups, groups[start])
  prove every chain: [Size] {
    if @is_circle(chain, start) { search.reached.has(chain[chain.size - 2]) }
  } by {
    prove every at in 0..chain.size { groups[chain[at]] >= groups[start] } by {
      @descends(groups, chain, at, chain.size - 1)
    }

    @follows(search.reached, groups, groups[start], chain, chain.size - 2)
  }

  last = try search.reached.find_where(source => @targets[source].has(start))
  var circle = search.chain_from(last).reversed()
  circle.push(start)
  circle
}

pub spec fn Links.are_all_circles(self, circles: [List<Size>]) -> Bool {
  // No chain is made up, or has a step left out.
  (every circle in circles { circle.size >= 2 and @is_circle(circle, circle[0]) })
    // However a definition comes back to itself, it's in one of them.
    and every start in 0..@targets.size {
      (any circle in circles { circle.has(start) })
        or every chain: [Size] { not @is_circle(chain, start) }
    }
}

// Returns enough circles to show every definition that's on one.
pub fn Links.circles(self) -> List<List<Size>> {
  claim @are_all_circles(result)

  groups = @groups()
  var circles = List<List<Size>>(), shown = Set<Size>()
  for start in 0..@targets.size {
    invariant every each in shown {
      any circle in circles { circle.has(each) }
    }

    invariant every earlier in 0..start {
      shown.has(earlier) or every chain: [Size] { not @is_circle(chain, earlier) }
    }

    if shown.has(start) { continue }
    circle = @circle_through(start, groups) else continue
    shown.extend(circle)
    circles.push(circle)
  }

  circles
}

// The same links, each the other way round.
fn Links.reversed(self) -> Links {
  claim result.targets.size == @targets.size
  claim every source in 0..@targets.size {
    every target in @targets[source] { result.targets[target].has(source) }
  }

  claim every target in 0..@targets.size {
    every source in result.targets[target] { @targets[source].has(target) }
  }

  var sources: List<List<Size>> = List.filled(@targets.size, [])
  for source, row in @targets {
    for target in row { sources[target].push(source) }
  }

  Links(sources)
}

// Whatever leans on one of these definitions is among them.
spec fn Links.is_closed(self, found: [Size]) -> Bool {
  every source in 0..@targets.size {
    every target in @targets[source] {
      if found.has(target) { found.has(source) }
    }
  }
}

// A definition, and all that lean on it, directly or not.
pub fn Links.dependents(self, changed: Size) -> Search {
  require changed < @targets.size
  claim @is_search_against(result) and result.reached[0] == changed
  claim every each in result.reached { @leads(each, changed) }
  claim every each in 0..@targets.size {
    if @leads(each, changed) { result.reached.has(each) }
  }

  search = @reversed().search(changed, List.filled(@targets.size, 0), 0)

  // Whatever was reached leads back the way that it came.
  prove every at in 0..search.reached.size { @leads(search.reached[at], changed) } by {
    @leads_back(search, at)
  }

  // A chain that ends at the changed definition is walked back, a link at a time, within the
  // search.
  prove every chain: [Size] {
    if @is_chain(chain) and chain[chain.size - 1] == changed { search.reached.has(chain[0]) }
  } by {
    @holds_chain(search.reached, chain, 0)
  }

  search
}

spec fn Search.way_back(self, at: Int) -> [Size] {
  decreases max(at, 0)

  here = @reached.get(at) else return []
  parent = @parents.get(at) else return []
  if parent < at { [here] + @way_back(parent) } else { [here] }
}

proof fn Links.leads_back(self, search: Search, at: Int) {
  require @is_search_against(search), 0 <= at < search.reached.size

  spec way = search.way_back(at)
  claim @is_chain(way) and way.size <= at + 1
  claim way[0] == search.reached[at] and way[way.size - 1] == search.reached[0]

  decreases at

  if at > 0 { @leads_back(search, search.parents[at]) }
}

proof fn Links.holds_chain(self, found: [Size], chain: [Size], from: Int) {
  require @is_closed(found),
    @is_chain(chain),
    found.has(chain[chain.size - 1]),
    0 <= from < chain.size
  claim found.has(chain[from])
  decreases chain.size - from

  if from < chain.size - 1 { @holds_chain(found, chain, from + 1) }
}
