// The shape of a case. Steps that need the same person are merged into a group, and the other rules
// become links, each of which keeps two groups apart.

import bitset { BitSet }
import graph { UnionFind }
import ./roster { NumberedRule, Plan, Roster, is_below, is_on_a_team }

part proofs/puzzle

pub data Group {
  // The people who may take all of the group's steps.
  options: BitSet,
  // The rules that hold between the group's own steps.
  inner_rules: List<Size> = [],
  // The number of the link to each neighboring group.
  links: Map<Size, Size> = Map(),
}

pub data Link { first: Size, second: Size, by_team: Bool, rule: Size }

// Some steps, and rules under which they can't all be filled. Both are in the workflow's order.
pub data Cause { steps: List<Size>, rules: List<Size> }

pub fn Cause.joined(self, other: Cause) -> Cause {
  claim every step: Size {
    result.steps.has(step) == (@steps.has(step) or other.steps.has(step))
  }

  claim every rule: Size {
    result.rules.has(rule) == (@rules.has(rule) or other.rules.has(rule))
  }

  Cause { steps: union_of(@steps, other.steps), rules: union_of(@rules, other.rules) }
}

fn union_of(one: [Size], other: [Size]) -> List<Size> {
  claim every n: Size { result.has(n) == (one.has(n) or other.has(n)) }

  var numbers = BitSet.of(one)
  numbers.add_all(BitSet.of(other))
  numbers.list()
}

pub type Puzzle {
  pub readonly group_of: List<Size>,
  pub readonly groups: List<Group>,
  pub readonly links: List<Link>,
}
  claim every group in @group_of { group < @groups.size }
  claim index_links(@groups, @links)

pub fn Puzzle.with_all_rules(roster: Roster) -> Puzzle {
  claim result.follows_from(roster) and result.enforces_all(roster)

  Puzzle.new(roster, roster.rule_numbers())
}

// Applies only the rules that have these numbers.
pub fn Puzzle.new(roster: Roster, rules: [Size]) -> Puzzle {
  proved require every number in rules { number < roster.rules.size }
  claim result.follows_from(roster)
  claim every number in rules { result.enforces(roster.rules[number]) }
  claim every number: Size {
    if result.mentions(number) { rules.has(number) }
  }

  merged = merge_steps(roster, rules)
  var puzzle = Puzzle.of_groups(roster, merged.labels(roster.step_count))
  for at, number in rules {
    invariant every i in 0..at { puzzle.lists_as_inner(roster, rules[i]) }

    invariant every i in 0..at {
      roster.rules[rules[i]].kind == :same_person or puzzle.enforces(roster.rules[rules[i]])
    }

    puzzle.add_rule(roster, number)
  }

  proof groups_are_tied(puzzle, roster, rules, merged)
  puzzle
}

fn merge_steps(roster: Roster, rules: [Size]) -> UnionFind {
  proved require every number in rules { number < roster.rules.size }
  claim every number in rules { has_merged(result, roster.rules[number]) }
  claim is_forced(result, roster, rules)

  var merged = UnionFind.new()
  for at, number in rules {
    rule = roster.rules[number]
    if rule.kind != :same_person { continue }
    for next, step in rule.steps {
      invariant every i in 0..at { has_merged(merged, roster.rules[rules[i]]) }
      invariant every i in 0..next { are_merged(merged, rule.steps[0], rule.steps[i]) }

      spec before = merged
      _ = merged.union(rule.steps[0], step)
      proof merging_is_forced(before, merged, roster, rules, number, step)
    }
  }

  merged
}

// Makes a group of the steps that have the same label.
fn Puzzle.of_groups(roster: Roster, labels: [Size]) -> Puzzle {
  proved require labels.size == roster.step_count
  claim result.has_reasons_in(roster) and every number: Size { not result.mentions(number) }
  claim every a in 0..labels.size, b in 0..labels.size {
    (result.group_of[a] == result.group_of[b]) == (labels[a] == labels[b])
  }

  var group_of = List<Size>(), groups = List<Group>(), numbers = Map<Size, Size>()
  for step, label in labels {
    invariant group_of.size == step
    invariant every _, group in numbers { group < groups.size }
    invariant every a, first in numbers {
      every b, second in numbers {
        if first == second { a == b }
      }
    }

    invariant every i in 0..step { numbers.get(labels[i]) == group_of[i] }
    invariant every group in groups { group.links.is_empty() and group.inner_rules.is_empty() }
    invariant every at in 0..groups.size {
      any i in 0..step { group_of[i] == at }
    }

    invariant every at, group in groups, person: Int {
      group.options.has(person) == may_take_all(roster, group_of, at, person)
    }

    group = numbers.get_or_insert(label, groups.size)
    group_of.push(group)
    if group == groups.size {
      groups.push(Group { options: roster.options[step] })
    } else {
      groups[group].options.retain_all(roster.options[step])
    }
  }

  Puzzle { group_of, groups, links: [] }
}

fn Puzzle.add_rule(edit self, roster: Roster, number: Size) {
  proved require number < roster.rules.size and @has_reasons_in(roster)
  claim @has_reasons_in(roster) and @extends(old self) and @lists_as_inner(roster, number)
  claim roster.rules[number].kind == :same_person or @enforces(roster.rules[number])
  claim @adds_only(number, old self)

  rule = roster.rules[number]
  groups = rule.steps.map(step => @group_of[step])
  if rule.kind == :same_person {
    if groups.first() is some(group) { @groups[group].inner_rules.push(number) }
    return
  }

  by_team = rule.kind == :different_team
  spec before = self
  for at, second in groups {
    invariant @has_reasons_in(roster) and @extends(before) and @adds_only(number, before)

    for next, first in groups[..at] {
      invariant @has_reasons_in(roster) and @extends(before) and @adds_only(number, before)
      invariant every j in 0..at, i in 0..j { @keeps_apart(groups[i], groups[j], by_team) }
      invariant every i in 0..next { @keeps_apart(groups[i], second, by_team) }

      link = Link { first, second, by_team, rule: number }
      prove @group_of[rule.steps[next]] == first and @group_of[rule.steps[at]] == second
      @add_link(link, proof_only(roster))
    }
  }
}

// Two groups need only their strongest link, since different teams mean different people.
fn Puzzle.add_link(edit self, link: Link, roster: ProofOnly<Roster>) {
  proved require @has_reasons_in(roster) and link.has_reason_in(roster, @group_of)
  claim @has_reasons_in(roster) and @extends(old self)
  claim @keeps_apart(link.first, link.second, link.by_team)
  claim @adds_only(link.rule, old self)

  if link.first == link.second {
    @groups[link.first].options.clear()  // Nobody differs from themselves.
    @groups[link.first].inner_rules.push(link.rule)
  } else if @groups[link.first].links.get(link.second) is some(number) {
    if link.by_team { @links[number] = link }
  } else {
    @groups[link.first].links[link.second] = @links.size
    @groups[link.second].links[link.first] = @links.size
    @links.push(link)
  }
}

pub fn Puzzle.groups_linked_by(self, links: BitSet) -> BitSet {
  proved require is_below(links, @links.size)
  claim is_below(result, @groups.size)
  claim every number, link in @links {
    if links.has(number) { result.has(link.first) and result.has(link.second) }
  }

  var groups = BitSet.new()
  for link in links.iter() {
    invariant every number, other in @links {
      if links.has(number) and not _rest.has(number) {
        groups.has(other.first) and groups.has(other.second)
      }
    }

    groups.add(@links[link].first)
    groups.add(@links[link].second)
  }

  groups
}

// Returns the steps and rules behind a dead end. If no link is to blame, `last_group` had nobody
// from the start.
pub fn Puzzle.cause(self, last_group: Size, blamed: BitSet) -> Cause {
  proved require is_below(blamed, @links.size)
  claim every roster: Roster {
    if @has_reasons_in(roster) { result.is_within(roster) }
  }

  claim if blamed.is_empty() and last_group < @groups.size { @shows_group(result, last_group) }
  claim @shows_links(result, blamed)
  claim every rule in result.rules { @mentions(rule) }

  groups = if blamed.is_empty() { BitSet.of([last_group]) } else { @groups_linked_by(blamed) }
  var rules = @inner_rules_of(groups)
  rules.add_all(@rules_of(blamed))
  cause = Cause { steps: @steps_in(groups), rules: rules.list() }
  prove every group in 0..@groups.size {
    if groups.has(group) { @shows_group(cause, Size(group)) }
  }

  cause
}

fn Puzzle.rules_of(self, links: BitSet) -> BitSet {
  proved require is_below(links, @links.size)
  claim every rule: Size {
    result.has(rule) == any number, link in @links { links.has(number) and link.rule == rule }
  }

  BitSet.of(links.list().map(link => @links[link].rule))
}

fn Puzzle.inner_rules_of(self, groups: BitSet) -> BitSet {
  claim every rule: Size {
    result.has(rule) == any at, group in @groups { groups.has(at) and group.inner_rules.has(rule) }
  }

  var rules = BitSet.new()
  for at, group in @groups {
    if groups.has(at) { rules.add_all(BitSet.of(group.inner_rules)) }
  }

  rules
}

fn Puzzle.steps_in(self, groups: BitSet) -> List<Size> {
  claim every step: Size {
    result.has(step) == (step < @group_of.size and groups.has(@group_of[step]))
  }

  var steps = List<Size>()
  for at, group in @group_of {
    if groups.has(group) { steps.push(at) }
  }

  steps
}

// Whether there's no way to fill the cause's steps under its rules, once `person` has `step`.
pub spec fn Cause.strands(self, roster: Roster, step: Size, person: Size) -> Bool {
  @is_within(roster) and every plan: Plan {
    not (plan.at(step) == person and @is_filled_by(plan, roster))
  }
}

pub spec fn Cause.is_filled_by(self, plan: Plan, roster: Roster) -> Bool {
  (every step in @steps {
    step < roster.step_count and roster.options[step].has(plan.at(step))
  })
    and every rule in @rules {
      rule < roster.rules.size and @is_kept_by(plan, roster, roster.rules[rule])
    }
}

// Whether a plan keeps a rule among the cause's own steps.
pub spec fn Cause.is_kept_by(self, plan: Plan, roster: Roster, rule: NumberedRule) -> Bool {
  every j in 0..rule.steps.size, i in 0..j {
    if @steps.has(rule.steps[i]) and @steps.has(rule.steps[j]) {
      roster.may_pair(rule.kind, plan.at(rule.steps[i]), plan.at(rule.steps[j]))
    }
  }
}

pub spec fn Cause.is_within(self, roster: Roster) -> Bool {
  (every step in @steps { step < roster.step_count })
    and every rule in @rules { rule < roster.rules.size }
}

pub spec fn Cause.has_only(self, rules: [Size]) -> Bool {
  every rule in @rules { rules.has(rule) }
}

// Whether a link or a group comes from the rule that has this number.
pub spec fn Puzzle.mentions(self, rule: Size) -> Bool {
  opaque

  (any link in @links { link.rule == rule }) or any group in @groups { group.inner_rules.has(rule) }
}

// Whether a cause has all of a group's steps and inner rules.
pub spec fn Puzzle.shows_group(self, cause: Cause, group: Size) -> Bool {
  group < @groups.size
    and (every step in 0..@group_of.size {
      if @group_of[step] == group { cause.steps.has(Size(step)) }
    })
    and every rule in @groups[group].inner_rules { cause.rules.has(rule) }
}

// Whether a cause has the rule and both groups of each of these links.
pub spec fn Puzzle.shows_links(self, cause: Cause, links: BitSet) -> Bool {
  every number, link in @links {
    if links.has(number) {
      cause.rules.has(link.rule)
        and @shows_group(cause, link.first)
        and @shows_group(cause, link.second)
    }
  }
}

pub spec fn Link.joins(self, one: Int, other: Int) -> Bool {
  (@first == one and @second == other) or (@first == other and @second == one)
}

pub spec fn Link.touches(self, group: Size) -> Bool { @first == group or @second == group }

pub spec fn Link.other_end(self, group: Size) -> Size {
  if @first == group { @second } else { @first }
}

// Whether each link is listed by its two groups, and they list nothing else.
pub spec fn index_links(groups: [Group], links: [Link]) -> Bool {
  (every number, link in links {
    link.first != link.second
      and link.first < groups.size
      and link.second < groups.size
      and groups[link.first].links.get(link.second) is some(one)
      and one == number
      and groups[link.second].links.get(link.first) is some(other)
      and other == number
  })
    and every at, group in groups {
      every neighbor, number in group.links {
        number < links.size and links[number].joins(at, neighbor)
      }
    }
}

// Whether the puzzle asks for nothing that the roster's rules don't, and knows which rule asks for
// what.
pub spec fn Puzzle.follows_from(self, roster: Roster) -> Bool {
  opaque

  claim if result {
    @group_of.size == roster.step_count
      and every group in @groups { is_below(group.options, roster.person_count) }
  }

  @has_reasons_in(roster) and @is_tied(roster)
}

// Whether the puzzle asks for all that the roster's rules do.
pub spec fn Puzzle.enforces_all(self, roster: Roster) -> Bool {
  every rule in roster.rules { @enforces(rule) }
}

pub spec fn Puzzle.enforces(self, rule: NumberedRule) -> Bool {
  every j in 0..rule.steps.size, i in 0..j {
    @group_of.get(rule.steps[i]) is some(first)
      and @group_of.get(rule.steps[j]) is some(second)
      and if rule.kind == :same_person {
        first == second
      } else {
        @keeps_apart(first, second, rule.kind == :different_team)
      }
  }
}

pub spec fn Puzzle.keeps_apart(self, first: Size, second: Size, by_team: Bool) -> Bool {
  first < @groups.size
    and if first == second {
      @groups[first].options.is_empty()
    } else {
      @groups[first].links.get(second) is some(link) and (@links[link].by_team or not by_team)
    }
}

// Whether each link comes from its rule, and a group's options from its steps and its inner rules.
pub spec fn Puzzle.has_reasons_in(self, roster: Roster) -> Bool {
  @group_of.size == roster.step_count
    and (every link in @links { link.has_reason_in(roster, @group_of) })
    and every at, group in @groups {
      has_reasons(group.options, group.inner_rules, at, roster, @group_of)
    }
}

pub spec fn Link.has_reason_in(self, roster: Roster, group_of: [Size]) -> Bool {
  @rule < roster.rules.size
    and roster.rules[@rule].kind == (if @by_team { :different_team } else { :different_person })
    and relates(roster.rules[@rule], group_of, @first, @second)
}

pub spec fn has_reasons(
  options: BitSet,
  inner_rules: [Size],
  at: Int,
  roster: Roster,
  group_of: [Size],
) -> Bool {
  (any group in group_of { group == at })
    and (every number in inner_rules { number < roster.rules.size })
    and (every person: Int {
      if options.has(person) { may_take_all(roster, group_of, at, person) }
    })
    and (is_torn(inner_rules, at, roster, group_of) or every person: Int {
      if may_take_all(roster, group_of, at, person) { options.has(person) }
    })
}

// Whether one of a group's inner rules keeps two of its own steps apart.
pub spec fn is_torn(inner_rules: [Size], at: Int, roster: Roster, group_of: [Size]) -> Bool {
  any number in inner_rules {
    number < roster.rules.size
      and roster.rules[number].kind != :same_person
      and relates(roster.rules[number], group_of, at, at)
  }
}

// Whether a rule names a step of the group `first`, and later a step of `second`.
pub spec fn relates(rule: NumberedRule, group_of: [Size], first: Int, second: Int) -> Bool {
  any j in 0..rule.steps.size {
    any i in 0..j {
      is_in(group_of, rule.steps[i], first) and is_in(group_of, rule.steps[j], second)
    }
  }
}

pub spec fn is_in(group_of: [Size], step: Int, group: Int) -> Bool {
  0 <= step < group_of.size and group_of[step] == group
}

pub spec fn may_take_all(roster: Roster, group_of: [Size], group: Int, person: Int) -> Bool {
  every step in 0..group_of.size {
    if group_of[step] == group {
      step < roster.options.size and roster.options[step].has(person)
    }
  }
}

// Whether a group's inner rules are enough to give all of its steps to one person.
pub spec fn Puzzle.is_tied(self, roster: Roster) -> Bool {
  every a in 0..@group_of.size, b in 0..@group_of.size, plan: Plan {
    if @group_of[a] == @group_of[b] and @keeps_together(roster, plan, @group_of[a]) {
      plan.at(a) == plan.at(b)
    }
  }
}

// Whether a plan keeps the same-person rules that are inside a group.
pub spec fn Puzzle.keeps_together(self, roster: Roster, plan: Plan, group: Int) -> Bool {
  0 <= group < @groups.size and every number in @groups[group].inner_rules {
    if number < roster.rules.size
        and roster.rules[number].kind == :same_person
        and every step in roster.rules[number].steps { is_in(@group_of, step, group) } {
      plan.gives_to_one(roster.rules[number].steps)
    }
  }
}
