// Backs up past every choice that leaves a large panel short, in one go. Counting the panel afresh
// after undoing each of its seats would take time that grows with the cube of its size.

part of search

// A smaller panel is quick to count afresh, which may find less to blame.
const large_panel = 8

// A shortage in which all of the groups share one reach, with fewer places than there are groups.
// Undoing a choice then extends just that reach, where a `Shortage` would need a new matching.
type PooledShortage { groups: List<Size>, reach: Reach, places: Places }

// Gives up the latest choices for as long as the panel would be short without them, and returns
// what's to blame for that.
fn Search.retreat(edit self, shortage: Shortage) -> Blame {
  proved require @is_between_choices() and @is_short(shortage.panel, shortage.places.by_team)
  claim @is_between_choices() and @choices.size <= old @choices.size
  claim is_below(result.links, @puzzle.links.size) and @goal().refutes(result, @seats)

  var pooled = @pool(shortage) else return @blame_for(shortage)
  while @before_latest_choice(pooled) is some(earlier) {
    // The panel is short under the choices that are left.
    invariant @goal().is_pool_short(pooled, @seats)
    decreases @choices.size

    _ = @vacate()
    _ = @choices.pop()
    pooled = earlier
  }

  panel = pooled.groups.map(group => Reach { ..pooled.reach, group })
  proof unpooled_is_short(self, pooled, panel)
  @blame_for(Shortage { panel, places: pooled.places })
}

// Returns none if the panel is small, or if it's only part of it that's short.
fn Search.pool(self, shortage: Shortage) -> PooledShortage? {
  proved require @is_between_choices() and @is_short(shortage.panel, shortage.places.by_team)
  claim if result is some(pooled) { @goal().is_pool_short(pooled, @seats) }

  if shortage.panel.size < large_panel { return none }
  (groups, places) = (shortage.panel.map(reach => reach.group), shortage.places)
  proof panel_has_teams(@goal(), @seats, groups, places.by_team)
  var reach = Reach { group: groups[0], places: [], people: BitSet.new() }
  for group in groups {
    if not @extend_reach(edit reach, @seats[group].free, places, groups.size) { return none }
  }

  PooledShortage { groups, reach, places }
}

// Returns the shortage as it would be without the latest choice, if there would still be one. That
// choice's group joins it if that's what it takes.
fn Search.before_latest_choice(self, pooled: PooledShortage) -> PooledShortage? {
  proved require @is_between_choices() and @goal().is_pool_short(pooled, @seats)
  claim if result is some(earlier) {
    @choices.last() is some(choice) and @goal().is_pool_short(earlier, undone(@seats, choice))
  }

  choice = try @choices.last()
  places = pooled.places
  spec before = undone(@seats, choice)
  proof panel_has_teams(@goal(), before, pooled.groups, places.by_team)
  freed = choice.frees_for(BitSet.of(pooled.groups))
  var earlier = copy pooled
  plenty = pooled.groups.size + 1
  if not @extend_reach(edit earlier.reach, freed, places, plenty) { return none }
  if earlier.reach.places.size < pooled.groups.size { return earlier }
  if not @differs_from_all(choice.group, pooled.groups, places.by_team) { return none }
  earlier.groups.push(choice.group)
  proof panel_has_teams(@goal(), before, earlier.groups, places.by_team)
  if not @extend_reach(edit earlier.reach, @seats[choice.group].free, places, plenty) {
    return none
  }

  earlier
}

// Returns everyone who was free for any of these groups that the choice has narrowed.
fn Choice.frees_for(self, groups: BitSet) -> BitSet {
  claim every person: Int {
    result.has(person)
      == any (group, seat) in @saved { groups.has(group) and seat.free.has(person) }
  }

  var people = BitSet.new()
  for (group, seat) in @saved {
    if groups.has(group) { people.add_all(seat.free) }
  }

  people
}
