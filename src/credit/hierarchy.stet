// Who is under whom. It serves for both reporting lines and parent companies.

type Node { parent: Text?, depth: Int }

pub type Hierarchy { nodes: Map<Text, Node> }
  // Each step up lessens the depth, so nobody is above themselves.
  claim every _, node in @nodes {
    node.depth >= 0
      and if node.parent is some(parent) {
        @nodes.get(parent) is some(above) and above.depth < node.depth
      }
  }

// Following the parents from `name` leads back to it.
pub data Cycle { name: Text }

// `parents` gives the parent of each name that has one.
pub fn Hierarchy.new(parents: Map<Text, Text>) -> Hierarchy fails Cycle {
  claim if succeeds {
    every name: Text { result.parent(name) == parents.get(name) }
  }

  var hierarchy = Hierarchy { nodes: Map() }
  for start, _ in parents {
    invariant every name, node in hierarchy.nodes { node.parent == parents.get(name) }
    invariant every name, _ in parents { _rest.has(name) or hierarchy.nodes.has(name) }

    var unplaced = Set<Text>(), name: Str = start
    while not hierarchy.nodes.has(name) {
      invariant name == start or unplaced.has(start)

      if not unplaced.add(name) { fail Cycle { name } }
      name = parents.get(name) else break
    }

    spec before = hierarchy
    members = unplaced.keys()
    prove hierarchy.nodes.has(start) or members.has(start)
    for at, member in reverse members {
      invariant every placed, _ in before.nodes { hierarchy.nodes.has(placed) }
      invariant every placed in members[at..] { hierarchy.nodes.has(placed) }

      hierarchy.place(member, parents.get(member))
    }
  }

  hierarchy
}

fn Hierarchy.place(edit self, name: Str, parent: Str?) {
  require not @nodes.has(name)

  depth = if parent is some(above) { @nodes[above].depth + 1 } else { 0 }
  @nodes[name] = Node { parent, depth }
}

pub spec fn Hierarchy.parent(self, name: Str) -> Text? { @nodes.get(name)?.parent }

spec fn Hierarchy.depth(self, name: Str) -> Int { @nodes.get(name)?.depth else 0 }

// Whether `name` is `top`, or anywhere under it.
pub spec fn Hierarchy.is_within(self, name: Str, top: Str) -> Bool {
  decreases @depth(name)
  claim if result and name != top { @depth(top) < @depth(name) }
  claim if result and name != top {
    any _, node in @nodes { node.parent == top }
  }

  name == top or (@parent(name) is some(parent) and @is_within(parent, top))
}

// Returns `name`, then its parent, and so on to the top.
pub fn Hierarchy.line(self, name: Str) -> List<Text> {
  claim every top: Text {
    result.count(member => member == top) == if @is_within(name, top) { 1 } else { 0 }
  }

  claim every later in 0..result.size {
    every earlier in 0..=later { @is_within(result[earlier], result[later]) }
  }

  claim terminates
  claim result.first() == name
  claim every at, member in result { @parent(member) == result.get(at + 1) }

  var line = List<Text>(), next = name
  while @nodes.get(next)?.parent is some(parent) {
    decreases @depth(next)
    invariant (line + [next]).first() == name
    invariant every at, member in line { @parent(member) == (line + [next]).get(at + 1) }
    invariant every top: Text {
      line.count(member => member == top) + (if @is_within(next, top) { 1 } else { 0 })
        == if @is_within(name, top) { 1 } else { 0 }
    }

    invariant every member in line { @is_within(member, next) }
    invariant every later in 0..line.size {
      every earlier in 0..=later { @is_within(line[earlier], line[later]) }
    }

    prove every member in line { @is_within(member, parent) } by {
      within_is_transitive(self, member, next, parent)
    }

    line.push(next)
    next = parent
  }

  line.push(next)
  line
}

proof fn within_is_transitive(hierarchy: Hierarchy, name: Str, middle: Str, top: Str) {
  decreases hierarchy.depth(name)
  require hierarchy.is_within(name, middle) and hierarchy.is_within(middle, top)
  claim hierarchy.is_within(name, top)

  if name != middle and hierarchy.parent(name) is some(parent) {
    within_is_transitive(hierarchy, parent, middle, top)
  }
}

pub spec fn Hierarchy.is_above_all(self, top: Str, names: [Text]) -> Bool {
  every name in names { name != top and @is_within(name, top) }
}

// Returns the lowest name that's above all of `names`, and so isn't one of them.
pub fn Hierarchy.lowest_above(self, names: [Text]) -> Text? {
  claim if result is some(top) { not names.is_empty() and @is_above_all(top, names) }
  claim every other: Text {
    if not names.is_empty() and @is_above_all(other, names) {
      result is some(top) and @is_within(top, other)
    }
  }

  line = @line(try names.first())
  for at, top in line {
    invariant every passed in line[..at] { not @is_above_all(passed, names) }

    if names.all(name => name != top and @line(name).has(top)) { return top }
  }

  none
}
