fn company() -> Hierarchy {
  Hierarchy(Map.of_pairs([("ann", "mia"), ("bob", "mia"), ("mia", "vic"), ("cal", "vic")]))
}

test "a line runs to the top, though children are listed before their parents" {
  expect company().line("ann") == ["ann", "mia", "vic"]
  expect company().line("vic") == ["vic"]
  expect company().line("loner") == ["loner"]
}

test "the lowest name above several is never one of them" {
  expect company().lowest_above(["ann", "bob"]) == "mia"
  expect company().lowest_above(["ann", "cal"]) == "vic"
  expect company().lowest_above(["ann", "mia"]) == "vic"
  expect company().lowest_above(["ann", "vic"]) is none
  expect company().lowest_above(["ann", "loner"]) is none
  expect company().lowest_above([]) is none
}

test "a cycle is refused, by a name that's on it" {
  expect Hierarchy(Map.of_pairs([("a", "a")])) fails Cycle { name: "a" }
  expect Hierarchy(Map.of_pairs([("a", "b"), ("b", "c"), ("c", "b")])) fails Cycle { name: "b" }
}
