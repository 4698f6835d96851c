// Why a panel that's short of places is a dead end.

part of search

// Whether these groups are open, and every two of them are linked.
spec fn are_a_panel(puzzle: Puzzle, seats: [Seat], panel: [Size], by_team: Bool) -> Bool {
  (every group in panel { group < seats.size and seats[group].holder is none })
    and every j in 0..panel.size {
      every i in 0..j { are_linked(puzzle, panel[j], panel[i], by_team) }
    }
}

spec fn are_linked(puzzle: Puzzle, group: Size, other: Size, by_team: Bool) -> Bool {
  group < puzzle.groups.size
    and puzzle.groups[group].links.get(other) is some(link)
    and (puzzle.links[link].by_team or not by_team)
}

spec fn are_all_on_teams(roster: Roster, people: BitSet) -> Bool {
  every person: Size {
    if people.has(person) {
      person < roster.person_count and is_on_a_team(roster.members, person)
    }
  }
}

proof fn panel_has_teams(goal: Goal, seats: [Seat], panel: [Size], by_team: Bool) {
  spec puzzle = goal.puzzle

  require puzzle.follows_from(goal.roster), seats.size == puzzle.groups.size
  require goal.allows(seats), are_a_panel(puzzle, seats, panel, by_team)

  claim if by_team and panel.size > 1 {
    every group in panel { are_all_on_teams(goal.roster, seats[group].free) }
  }

  if by_team and panel.size > 1 {
    prove every at, group in panel { are_all_on_teams(goal.roster, seats[group].free) } by {
      spec later = panel[max(at, 1)]
      spec earlier = panel[if at == 0 { 0 } else { at - 1 }]
      spec link = puzzle.links[puzzle.groups[later].links[earlier]]
      options_have_teams(puzzle, goal.roster, link)
    }
  }
}

// Whether everyone who's free for the group comes under one of its places.
spec fn Search.is_reach(self, reach: Reach, by_team: Bool) -> Bool {
  reach.group < @seats.size
    and is_within(@seats[reach.group].free, reach.people)
    and reach.has_places(@roster, by_team)
}

spec fn Reach.has_places(self, roster: Roster, by_team: Bool) -> Bool {
  every person: Int {
    if @people.has(person) {
      any place in @places { comes_under(roster, by_team, place, person) }
    }
  }
}

spec fn comes_under(roster: Roster, by_team: Bool, place: Size, person: Int) -> Bool {
  if by_team {
    place < roster.members.size and roster.members[place].has(person)
  } else {
    place == person
  }
}

// Whether a seating gives each group one of its places, and no two groups the same one.
spec fn seats_all(seating: Plan, panel: [Reach]) -> Bool {
  every j, reach in panel {
    (any place in reach.places { place == seating.at(j) })
      and every i in 0..j { seating.at(i) != seating.at(j) }
  }
}

// Whether these are the reaches of a panel's groups.
spec fn Search.is_tight(self, panel: [Reach], by_team: Bool) -> Bool {
  every j, reach in panel {
    @is_reach(reach, by_team)
      and @seats[reach.group].holder is none
      and every i in 0..j { are_linked(@puzzle, reach.group, panel[i].group, by_team) }
  }
}

// Whether these are the reaches of a panel that can't be seated in them.
spec fn Search.is_short(self, panel: [Reach], by_team: Bool) -> Bool {
  panel.size > 1
    and @is_tight(panel, by_team)
    and every seating: Plan { not seats_all(seating, panel) }
}

// Whether what's blamed keeps a panel's groups apart, and keeps each within its reach.
spec fn Search.holds_in(self, blame: Blame, panel: [Reach]) -> Bool {
  every j, reach in panel {
    @goal().narrows(blame, @seats, reach.group, reach.people) and every i in 0..j {
      @goal().link_between(reach.group, panel[i].group) is some(link) and blame.links.has(link)
    }
  }
}

spec fn Request.is_within(self, panel: [Reach]) -> Bool {
  @seat < panel.size and every (_, seat) in @moves { seat < panel.size }
}

spec fn place_of(roster: Roster, by_team: Bool, reach: Reach, person: Size) -> Size {
  reach.places.first_where(place => comes_under(roster, by_team, place, person)) else 0
}

// A plan that survived the blame would seat the whole panel.
proof fn overfull_panel(search: Search, panel: [Reach], by_team: Bool, blame: Blame) {
  spec goal = search.goal()

  require panel.size > 1, search.is_tight(panel, by_team), search.holds_in(blame, panel)
  require every seating: Plan { not seats_all(seating, panel) }

  claim goal.refutes(blame, search.seats)

  prove every plan: Plan { not goal.survives(plan, blame, search.seats) } by {
    prove every j in 0..panel.size { panel[j].people.has(plan.at(panel[j].group)) } by {
      prove goal.touches(blame.links, panel[1].group) and goal.touches(blame.links, panel[0].group)
      prove goal.touches(blame.links, panel[j].group)
      nobody_kept_out_survives(goal, plan, blame, search.seats, panel[j].group)
    }

    spec seating = Plan {
      people: panel.map(reach => place_of(search.roster, by_team, reach, plan.at(reach.group))),
    }

    prove every j in 0..panel.size {
      any place in panel[j].places {
        place == seating.at(j)
          and comes_under(search.roster, by_team, place, plan.at(panel[j].group))
      }
    }

    prove every j in 0..panel.size, i in 0..j {
      not goal.clash(by_team, plan.at(panel[i].group), plan.at(panel[j].group))
    }

    prove seats_all(seating, panel)
  }
}

// Whether the groups are a panel, and their one reach has too few places for them.
spec fn Goal.is_pool_short(self, pooled: PooledShortage, seats: [Seat]) -> Bool {
  are_a_panel(@puzzle, seats, pooled.groups, pooled.places.by_team)
    and pooled.groups.size > max(1, pooled.reach.places.size)
    and pooled.reach.has_places(@roster, pooled.places.by_team)
    and every group in pooled.groups { is_within(seats[group].free, pooled.reach.people) }
}

proof fn unpooled_is_short(search: Search, pooled: PooledShortage, panel: [Reach]) {
  require search.goal().is_pool_short(pooled, search.seats)
  require panel.size == pooled.groups.size
  require every at, reach in panel {
    identical(reach, Reach { ..pooled.reach, group: pooled.groups[at] })
  }

  claim search.is_short(panel, pooled.places.by_team)

  prove every seating: Plan { not seats_all(seating, panel) } by {
    pigeonhole(range_list(0, panel.size), seat => seating.at(seat), pooled.reach.places)
  }
}
