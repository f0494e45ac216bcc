import ./book { Book }
import ./records { Percent, Records }
import ./samples { day, one_deal, ruling, settled, tenure }

// Ann and Bob are under Mia, who is under Vic with Cal.
fn tie(people: [Name], rulings: List<RulingRow>) -> Records {
  Records { ..one_deal(), accounts: people.map(person => tenure(person, "Acme", -300)), rulings }
}

fn halves(id: Name, decider: Name?, offset: Int = 1, other: Name = "bob") -> List<RulingRow> {
  ruling(id, :account_manager, decider, offset, [("ann", 50), (other, 50)])
}

// Gives the ids of the rulings that stand on the deal's one dispute.
fn standing(sample: Records) -> List<Name> {
  book = Book(sample)
  dispute = settled(Records { ..sample, rulings: [] }).disputes[0]
  hearing = hear(dispute, book.rulings("D1"), day(0), book.reporting_lines)
  hearing.standing.map(each => each.id)
}

test "a ruling stands from the day of the close on" {
  expect standing(tie(["ann", "bob"], halves("R1", "mia", each(0, 1, 2_000_000)))) == ["R1"]
  expect standing(tie(["ann", "bob"], halves("R1", "mia", -1))) == []
}

test "a ruling on a tie names its role and just those who tie, counting those at 0" {
  named: List<(Name, Percent)> = [("bob", 100), ("ann", 0)]
  expect standing(tie(["ann", "bob"], ruling("R1", :account_manager, "vic", 1, named))) == ["R1"]

  other_role = ruling("R1", each(none, Role.territory_owner), "vic", 1, named)
  too_few = ruling("R2", :account_manager, "vic", 1, named[..1])
  too_many = ruling("R3", :account_manager, "vic", 1, named + [("cal", 0)])
  others = halves("R4", "vic", other: "cal")
  expect standing(tie(["ann", "bob"], other_role + too_few + too_many + others)) == []
}

test "only the manager that a dispute goes to, and those above, have authority over it" {
  expect standing(tie(["ann", "bob"], halves("R1", each("mia", "vic")))) == ["R1"]
  expect standing(tie(["ann", "bob"], halves("R1", each(none, "ann", "cal")))) == []
  expect standing(tie(["ann", "mia"], halves("R1", "mia", other: "mia"))) == []
}

test "sales operations alone decides what goes to it" {
  expect standing(tie(["ann", "vic"], halves("R1", none, other: "vic"))) == ["R1"]
  expect standing(tie(["ann", "vic"], halves("R1", each("vic", "mia"), other: "vic"))) == []
  expect standing(tie([], ruling("R1", none, none, 1, [("cal", 100)]))) == ["R1"]
  expect standing(tie([], ruling("R1", none, "vic", 1, [("cal", 100)]))) == []
}

test "a higher decider supersedes a later date, and the same rank leaves both standing" {
  mias = halves("R1", "mia", 5) + halves("R2", "mia", 4)
  expect standing(tie(["ann", "bob"], mias)) == ["R1"]
  expect standing(tie(["ann", "bob"], mias + halves("R3", "vic", 0))) == ["R3"]
  expect standing(tie(["ann", "bob"], mias + halves("R3", "mia", 5))) == ["R1", "R3"]
}

test "a ruling that fails an earlier test supersedes nothing" {
  void = halves("R2", "vic", -1) + halves("R3", "vic", other: "cal") + halves("R4", "cal", 9)
  expect standing(tie(["ann", "bob"], halves("R1", "mia") + void)) == ["R1"]
}

fn reasons(sample: Records) -> List<(Name, Obstacle)> {
  settled(sample).unapplied_rulings.map(each => (each.id, each.reason))
}

test "a ruling that doesn't apply is given the first reason that fits" {
  rows = halves("R7", "vic")
    + halves("R6", "vic")
    + halves("R5", "mia")
    + halves("R4", "mia")
    + halves("R3", "cal")
    + halves("R2", "cal", other: "cal")
    + halves("R1", "cal", -1, other: "cal")
  expect reasons(tie(["ann", "bob"], rows)) == [
    ("R1", :before_the_close),
    ("R2", :no_such_dispute),
    ("R3", :no_authority),
    ("R4", :superseded),
    ("R5", :superseded),
    ("R6", :conflicting),
    ("R7", :conflicting),
  ]
}

test "a ruling that applies isn't listed, until a reorganization undoes it" {
  var sample = tie(["ann", "bob"], halves("R1", "mia"))
  expect reasons(sample) == []
  sample.people[1].manager = "cal"
  expect reasons(sample) == [("R1", :no_authority)]
}

test "a deal with no value has no unclaimed credit to rule on" {
  var sample = tie([], ruling("R1", none, none, 1, [("cal", 100)]))
  sample.deals[0].value = 0
  expect reasons(sample) == [("R1", :no_such_dispute)]
}
