// Backs up past every choice that leaves a large panel short, in one go. Counting the panel afresh
// after undoing each of its seats would take time that grows with the cube of its size.

part of search

// A smaller panel is quick to count afresh, which may find less to blame.
const large_panel = 8

// Some groups of a panel. The first one's reach is widened to everyone who's free for any of them.
type Crowd { groups: List<Size>, reach: Reach }

// Gives up the latest choices for as long as the panel would be short without them, and returns
// what's to blame for that.
fn Search.retreat(edit self, shortage: Shortage) -> Blame {
  proved require @is_between_choices() and @is_short(shortage.panel, shortage.places.by_team)
  claim @is_between_choices() and @choices.size <= old @choices.size
  claim is_below(result.links, @puzzle.links.size) and @question().refutes(result, @seats)

  places = shortage.places
  var crowd = @crowd_of(shortage) else return @blame_for(shortage)
  while @before_latest_choice(crowd, places) is some(earlier) {
    // The crowd is short under the choices that are left.
    invariant @question().is_crowded(crowd, @seats, places.by_team)
    decreases @choices.size

    _ = @vacate()
    _ = @choices.pop()
    crowd = earlier
  }

  panel = crowd.groups.map(group => Reach { ..crowd.reach, group })
  proof crowd_is_short(self, crowd, panel, places.by_team)
  @blame_for(Shortage { panel, places })
}

// Returns none if the panel is small, or if it's only part of it that's short.
fn Search.crowd_of(self, shortage: Shortage) -> Crowd? {
  spec by_team = shortage.places.by_team
  proved require @is_between_choices() and @is_short(shortage.panel, by_team)
  claim if result is some(crowd) { @question().is_crowded(crowd, @seats, by_team) }

  if shortage.panel.size < large_panel { return none }
  groups = shortage.panel.map(reach => reach.group)
  proof panel_has_teams(@question(), @seats, groups, by_team)
  var reach = Reach { group: groups[0], places: [], people: BitSet.new() }
  for group in groups {
    if not @widen(edit reach, @seats[group].free, shortage.places, groups.size) { return none }
  }

  Crowd { groups, reach }
}

// Returns the crowd as it would be without the latest choice, if it would still be short. That
// choice's group joins it if that's what it takes.
fn Search.before_latest_choice(self, crowd: Crowd, places: Places) -> Crowd? {
  proved require @is_between_choices() and @question().is_crowded(crowd, @seats, places.by_team)
  claim if result is some(earlier) {
    @choices.last() is some(choice)
      and @question().is_crowded(earlier, undone(@seats, choice), places.by_team)
  }

  choice = try @choices.last()
  spec before = undone(@seats, choice)
  proof panel_has_teams(@question(), before, crowd.groups, places.by_team)
  freed = choice.frees_for(BitSet.of(crowd.groups))
  var earlier = copy crowd
  plenty = crowd.groups.size + 1
  if not @widen(edit earlier.reach, freed, places, plenty) { return none }
  if earlier.reach.places.size < crowd.groups.size { return earlier }
  if not @differs_from_all(choice.group, crowd.groups, places.by_team) { return none }
  earlier.groups.push(choice.group)
  proof panel_has_teams(@question(), before, earlier.groups, places.by_team)
  if not @widen(edit earlier.reach, @seats[choice.group].free, places, plenty) { return none }
  earlier
}

// Returns everyone who was free for any of these groups that the choice has narrowed.
fn Choice.frees_for(self, groups: BitSet) -> BitSet {
  claim every person: Int {
    result.has(person)
      == any (group, seat) in @saved { groups.has(group) and seat.free.has(person) }
  }

  var people = BitSet.new()
  for (group, seat) in @saved {
    if groups.has(group) { people.add_all(seat.free) }
  }

  people
}
