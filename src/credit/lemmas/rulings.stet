part of rulings

pub proof fn rows_make_the_same_rulings(rows: [RulingRow], reordered: [RulingRow]) {
  require are_whole_rulings(rows)
    and are_whole_rulings(reordered)
    and is_permutation(rows, reordered)
  claim identical(rulings_of(rows), rulings_of(reordered))

  ours = rulings_of(rows)
  theirs = rulings_of(reordered)
  prove every ruling in ours {
    rows.has(ruling.rows[0]) and theirs.any(other => other.id == ruling.id)
  }

  prove every ruling in theirs {
    reordered.has(ruling.rows[0]) and ours.any(other => other.id == ruling.id)
  }

  prove every ruling in ours {
    every other in theirs {
      if ruling.id == other.id { identical(ruling, other) }
    }
  } by {
    same_rows_make_one_ruling(ruling, other, rows, reordered)
  }

  same_members_sorted(ours, theirs, (a, b) => a.id < b.id)
}

proof fn same_rows_make_one_ruling(
  ruling: Ruling,
  other: Ruling,
  rows: [RulingRow],
  reordered: [RulingRow],
) {
  require ruling.is_made_of(rows)
    and other.is_made_of(reordered)
    and is_permutation(rows, reordered)
  claim if ruling.id == other.id { identical(ruling, other) }

  if ruling.id == other.id {
    prove every row in ruling.rows { rows.has(row) and other.rows.has(row) }
    prove every row in other.rows { reordered.has(row) and ruling.rows.has(row) }
    same_members_sorted(ruling.rows, other.rows, (a, b) => a.person < b.person)
    prove ruling.rows[0] == other.rows[0]
  }
}
