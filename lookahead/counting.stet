// Spots a panel that has too few people, or too few teams, to go around. A panel is some open
// groups that all have to differ from each other. Trying its seatings one by one would take
// factorial time.

part of search

// The places that a group could take on a panel, and the people who'd come under them. A place is a
// person or a team, and no two of the panel's groups can share one.
type Reach { group: Size, places: List<Size>, people: BitSet }

// What a panel's places are. Any one of a person's teams would be sound, but each way of choosing
// it finds shortages that the other misses.
table Places    | by_team: Bool {
  main_teams    | true
  largest_teams | true
  people        | false
}

// A panel that can't be seated in its reaches.
type Shortage { panel: List<Reach>, places: Places }

// Asks a seat to move to another of its places. If it can, each place in `moves` goes to the seat
// beside it.
type Request { seat: Size, moves: List<(Size, Size)> }

// If counting shows that nobody can take the latest choice's group, returns the panel that's
// short. This is only asked after a dead end, so that easy cases don't pay for it.
fn Search.shortage(self) -> Shortage? {
  proved require @is_choosing()
  claim if result is some(shortage) { @is_short(shortage.panel, shortage.places.by_team) }

  for places in Places.all {
    tight = @tight_reaches(@panel(places.by_team), places)
    if tight.size > 1 and is_short_of_places(tight) { return Shortage { panel: tight, places } }
  }

  none
}

// Builds a panel around the latest choice's group, from the groups that its dead ends involved.
fn Search.panel(self, by_team: Bool) -> List<Size> {
  proved require @is_choosing()
  claim are_a_panel(@puzzle, @seats, result, by_team)

  var panel: List<Size> = [@latest().group]
  for group in @puzzle.groups_linked_by(@latest().blamed.links).iter() {
    if @seats[group].holder is not none { continue }
    if @differs_from_all(group, panel, by_team) { panel.push(group) }
  }

  panel
}

fn Search.differs_from_all(self, group: Size, panel: [Size], by_team: Bool) -> Bool {
  proved require group < @seats.size
  claim result == every member in panel { are_linked(@puzzle, group, member, by_team) }

  links = @puzzle.groups[group].links
  panel.all(member => {
    links.get(member) is some(link) and (@puzzle.links[link].by_team or not by_team)
  })
}

// Leaves out any group with as many places as the panel has seats. It can be seated last, whatever
// happens.
fn Search.tight_reaches(self, panel: [Size], places: Places) -> List<Reach> {
  proved require @is_choosing() and are_a_panel(@puzzle, @seats, panel, places.by_team)
  claim @is_tight(result, places.by_team)

  proof panel_has_teams(@goal(), @seats, panel, places.by_team)
  var tight = List<Reach>()
  for at, group in panel {
    invariant every reach in tight {
      any i in 0..at { reach.group == panel[i] }
    }

    var reach = Reach { group, places: [], people: BitSet.new() }
    if @extend_reach(edit reach, @seats[group].free, places, panel.size) { tight.push(reach) }
  }

  tight
}

// Adds places to a reach until these people all come under one. Returns false if that would take
// `plenty` of places or more.
fn Search.extend_reach(
  self,
  edit reach: Reach,
  people: BitSet,
  places: Places,
  plenty: Size,
) -> Bool {
  proved require reach.has_places(@roster, places.by_team)
  proved require if places.by_team and plenty > 1 { are_all_on_teams(@roster, people) }
  claim reach.has_places(@roster, places.by_team) and reach.group == old reach.group
  claim is_within(old reach.people, reach.people)
  claim if result { is_within(people, reach.people) }
  claim reach.places.size < plenty or reach.places.size == old reach.places.size

  var left = copy people
  left.remove_all(reach.people)
  while left.first_from(0) is some(person) {
    invariant is_within(left, people) and is_within(old reach.people, reach.people)

    decreases plenty - reach.places.size

    if reach.places.size + 1 >= plenty { return false }
    if places.by_team {
      team = if places is :main_teams {
        @roster.main_team_of(person)
      } else {
        @roster.largest_team_of(person)
      }

      reach.places.push(team)
      reach.people.add_all(@roster.members[team])
    } else {
      reach.places.push(person)
      reach.people.add(person)
    }

    left.remove_all(reach.people)
  }

  true
}

// Whether some of the groups have fewer places between them than they need. A matching suggests
// which groups those are, and only the count is trusted.
fn is_short_of_places(panel: [Reach]) -> Bool {
  claim if result {
    every seating: Plan { not seats_all(seating, panel) }
  }

  if panel.all(reach => reach.places.size >= panel.size) { return false }
  rivals = rivals_of_unseated(panel) else return false
  var seats = List<Size>(), places = Set<Size>()
  for seat, reach in panel {
    invariant every j in 0..seats.size {
      every i in 0..j { seats[i] < seats[j] }
    }

    invariant every other in seats {
      other < seat and every place in panel[other].places { places.has(place) }
    }

    if not rivals.has(seat) { continue }
    seats.push(seat)
    places.extend(reach.places)
  }

  prove every seating: Plan {
    if seats_all(seating, panel) { seats.size <= places.size }
  } by {
    pigeonhole(seats, seat => seating.at(seat), places.keys())
  }

  places.size < seats.size
}

// Seats the groups one by one. If there's no room for one, returns its seat, the seats that hold
// its places, those that hold theirs, and so on.
fn rivals_of_unseated(panel: [Reach]) -> BitSet? {
  var holders = Map<Size, Size>()
  for newcomer in 0..panel.size {
    if make_room(panel, newcomer, edit holders) is some(rivals) { return rivals }
  }

  none
}

// Finds a place for a newcomer, by moving others along if need be. `holders` has the seat that
// holds each place. If there's no room, returns the seats that it tried.
fn make_room(panel: [Reach], newcomer: Size, edit holders: Map<Size, Size>) -> BitSet? {
  proved require newcomer < panel.size and every _, seat in holders { seat < panel.size }
  claim every _, seat in holders { seat < panel.size }

  var tried = BitSet.of([newcomer]), queue: List<Request> = [Request { seat: newcomer, moves: [] }]
  for next in 0..panel.size {
    invariant every request in queue { request.is_within(panel) }

    request = copy (queue.get(next) else break)
    for place in panel[request.seat].places {
      holder = holders.get(place) else {
        for (wanted, seat) in request.moves { holders[wanted] = seat }
        holders[place] = request.seat
        return none
      }

      if tried.add(holder) {
        queue.push(Request { seat: holder, moves: request.moves + [(place, request.seat)] })
      }
    }
  }

  tried
}

// Blames the links within a panel, and whatever keeps its groups from reaching further.
fn Search.blame_for(self, shortage: Shortage) -> Blame {
  proved require @is_between_choices() and @is_short(shortage.panel, shortage.places.by_team)
  claim is_below(result.links, @puzzle.links.size) and @goal().refutes(result, @seats)

  panel = shortage.panel
  var blame = Blame {}
  for at, reach in panel {
    invariant is_below(blame.links, @puzzle.links.size) and @holds_in(blame, panel[..at])

    group = @puzzle.groups[reach.group]
    spec before = blame
    for next, other in panel[..at] {
      invariant is_below(blame.links, @puzzle.links.size)
      invariant is_within(before.links, blame.links) and identical(blame.teams, before.teams)
      invariant every i in 0..next {
        group.links.get(panel[i].group) is some(link) and blame.links.has(link)
      }

      blame.links.add(group.links[other.group])
    }

    blame.add_all(@what_rules_out(reach.group, reach.people))
  }

  proof overfull_panel(self, panel, shortage.places.by_team, blame)
  blame
}
