// The shape of a case. Steps that need the same person are merged into a group, and the other rules
// become links, each of which keeps two groups apart.

import bitset { BitSet }
import graph
import ./roster { Roster }

pub data Group {
  // The people who may take all of the group's steps.
  options: BitSet,
  // The number of the link to each neighboring group.
  links: Map<Size, Size> = Map(),
}

pub data Link { first: Size, second: Size, by_team: Bool }

pub type Puzzle {
  pub readonly group_of: List<Size>,
  pub readonly groups: List<Group>,
  pub readonly links: List<Link>,
}

pub fn Puzzle.new(roster: Roster) -> Puzzle {
  var merged = graph.UnionFind.new()
  for rule in roster.rules {
    if rule.kind != :same_person { continue }
    for step in rule.steps { _ = merged.union(rule.steps[0], step) }
  }

  var puzzle = Puzzle { group_of: [], groups: [], links: [] }, numbers = Map<Size, Size>()
  for step, root in merged.labels(roster.steps.size) {
    group = numbers.get_or_insert(root, puzzle.groups.size)
    puzzle.group_of.push(group)
    if group == puzzle.groups.size {
      puzzle.groups.push(Group { options: roster.options[step] })
    } else {
      puzzle.groups[group].options.retain_all(roster.options[step])
    }
  }

  for rule in roster.rules {
    if rule.kind == :same_person { continue }
    groups = rule.steps.map(step => puzzle.group_of[step])
    for at, second in groups {
      for first in groups[..at] {
        puzzle.add(Link { first, second, by_team: rule.kind == :different_team })
      }
    }
  }

  puzzle
}

// Two groups need only their strongest link, since different teams mean different people.
fn Puzzle.add(edit self, link: Link) {
  if link.first == link.second {
    @groups[link.first].options.clear()  // Nobody differs from themselves.
  } else if @groups[link.first].links.get(link.second) is some(number) {
    if link.by_team { @links[number] = link }
  } else {
    @groups[link.first].links[link.second] = @links.size
    @groups[link.second].links[link.first] = @links.size
    @links.push(link)
  }
}
