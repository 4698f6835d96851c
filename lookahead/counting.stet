// Spots a panel that has too few people, or too few teams, to go around. A panel is some open
// groups that all have to differ from each other. Trying its seatings one by one would take
// factorial time.

part of search

// The places that a group could take on a panel, and the people who'd come under them. A place is a
// person or a team, and no two of the panel's groups can share one.
type Reach { group: Size, places: List<Size>, people: BitSet }

// If counting shows that nobody can take the latest choice's group, returns the links to blame.
// This is only asked after a dead end, so that easy cases don't pay for it.
fn Search.shortage(self) -> BitSet? {
  for by_team in [true, false] {
    panel = @panel(by_team)

    // A group with as many places as the panel has seats can be seated last, whatever happens.
    tight = panel.filter_map(group => @reach(group, by_team, panel.size))
    if not can_all_be_seated(tight) { return @links_behind(tight) }
  }

  none
}

// Builds a panel around the latest choice's group, from the groups that its dead ends involved.
fn Search.panel(self, by_team: Bool) -> List<Size> {
  var panel: List<Size> = [@latest().group]
  for group in @puzzle.groups_linked_by(@latest().blamed).iter() {
    if @seats[group].holder is not none { continue }
    links = @puzzle.groups[group].links
    differs_from_all = panel.all(member => {
      links.get(member) is some(link) and (@puzzle.links[link].by_team or not by_team)
    })

    if differs_from_all { panel.push(group) }
  }

  panel
}

// Returns none if the group has `plenty` of places or more.
fn Search.reach(self, group: Size, by_team: Bool, plenty: Size) -> Reach? {
  var reach = Reach { group, places: [], people: BitSet.new() }, left = copy @seats[group].free
  while left.first_from(0) is some(person) {
    decreases plenty - reach.places.size

    if reach.places.size + 1 >= plenty { return none }
    if by_team {
      // Any of the person's teams would be sound, and the largest tends to need the fewest places.
      team = @roster.largest_team_of(person)
      reach.places.push(team)
      reach.people.add_all(@roster.members[team])
    } else {
      reach.places.push(person)
      reach.people.add(person)
    }

    left.remove_all(reach.people)
  }

  reach
}

// Whether each group can have a place of its own.
fn can_all_be_seated(panel: [Reach]) -> Bool {
  if panel.all(reach => reach.places.size >= panel.size) { return true }
  var places = Set<Size>(), edges = List<(Int, Int)>()
  for seat, reach in panel {
    for place in reach.places {
      places.add(place)
      edges.push((seat, panel.size + (places.position(place) else panic("it was just added"))))
    }
  }

  network = graph.Network.undirected(panel.size + places.size, edges)
    else panic("each edge joins a seat to a place")
  network.maximum_matching()[..panel.size].all(partner => partner is not none)
}

// Returns the links within a panel, and those that keep its groups from reaching further.
fn Search.links_behind(self, panel: [Reach]) -> BitSet {
  var links = BitSet.new()
  for at, reach in panel {
    group = @puzzle.groups[reach.group]
    for other in panel[..at] { links.add(group.links[other.group]) }
    links.add_all(@links_that_rule_out(reach.group, reach.people))
  }

  links
}
