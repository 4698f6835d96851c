// The shape of a case. Steps that need the same person are merged into a group, and the other rules
// become links, each of which keeps two groups apart.

import bitset { BitSet }
import graph
import ./roster { NumberedRule, Roster }

pub data Group {
  // The people who may take all of the group's steps.
  options: BitSet,
  // The rules that hold between the group's own steps.
  inner_rules: List<Size> = [],
  // The number of the link to each neighboring group.
  links: Map<Size, Size> = Map(),
}

pub data Link { first: Size, second: Size, by_team: Bool, rule: Size }

// Some steps, and rules under which they can't all be filled. Both are in the workflow's order.
pub data Cause { steps: List<Size>, rules: List<Size> }

pub type Puzzle {
  pub readonly group_of: List<Size>,
  pub readonly groups: List<Group>,
  pub readonly links: List<Link>,
}

pub fn Puzzle.with_all_rules(roster: Roster) -> Puzzle {
  Puzzle.new(roster, List.filled_by(roster.rules.size, number => Size(number)))
}

// Applies only the rules that have these numbers.
pub fn Puzzle.new(roster: Roster, rules: [Size]) -> Puzzle {
  var merged = graph.UnionFind.new()
  for number in rules {
    rule = roster.rules[number]
    if rule.kind != :same_person { continue }
    for step in rule.steps { _ = merged.union(rule.steps[0], step) }
  }

  var puzzle = Puzzle { group_of: [], groups: [], links: [] }, numbers = Map<Size, Size>()
  for step, root in merged.labels(roster.steps.size) {
    group = numbers.get_or_insert(root, puzzle.groups.size)
    puzzle.group_of.push(group)
    if group == puzzle.groups.size {
      puzzle.groups.push(Group { options: roster.options[step] })
    } else {
      puzzle.groups[group].options.retain_all(roster.options[step])
    }
  }

  for number in rules { puzzle.add_rule(number, roster.rules[number]) }
  puzzle
}

fn Puzzle.add_rule(edit self, number: Size, rule: NumberedRule) {
  groups = rule.steps.map(step => @group_of[step])
  if rule.kind == :same_person {
    if groups.first() is some(group) { @groups[group].inner_rules.push(number) }
    return
  }

  for at, second in groups {
    for first in groups[..at] {
      @add_link(Link { first, second, by_team: rule.kind == :different_team, rule: number })
    }
  }
}

// Two groups need only their strongest link, since different teams mean different people.
fn Puzzle.add_link(edit self, link: Link) {
  if link.first == link.second {
    @groups[link.first].options.clear()  // Nobody differs from themselves.
    @groups[link.first].inner_rules.push(link.rule)
  } else if @groups[link.first].links.get(link.second) is some(number) {
    if link.by_team { @links[number] = link }
  } else {
    @groups[link.first].links[link.second] = @links.size
    @groups[link.second].links[link.first] = @links.size
    @links.push(link)
  }
}

pub fn Puzzle.groups_linked_by(self, links: BitSet) -> BitSet {
  var groups = BitSet.new()
  for link in links.iter() {
    groups.add(@links[link].first)
    groups.add(@links[link].second)
  }

  groups
}

// Returns the steps and rules behind a dead end. If no link is to blame, `last_group` had nobody
// from the start.
pub fn Puzzle.cause(self, last_group: Size, blamed: BitSet) -> Cause {
  groups = if blamed.is_empty() { BitSet.of([last_group]) } else { @groups_linked_by(blamed) }
  var rules = BitSet.of(blamed.iter().map(link => @links[link].rule))
  for group in groups.iter() { rules.add_all(BitSet.of(@groups[group].inner_rules)) }
  var steps = List<Size>()
  for step, group in @group_of {
    if groups.has(group) { steps.push(step) }
  }

  Cause { steps, rules: rules.list() }
}
