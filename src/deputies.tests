// Names deputies among the example's people, and checks whose rulings the command then pays.

import server/scenarios { run_command }
import ./example {
  anns, deputy_ruling, dev_or_eli, held_for_noor, outcome, tie_ruling, with_example, write_deputies,
}

fn halves(id: Str, decider: Str, date: Str) -> List<Text> {
  dev_or_eli(id, decider, date, ["Dev,50,", "Eli,50,"])
}

test "a deputy's ruling pays out, and gives the deputy no credit and no team" with scenarios {
  with_example(() => {
    write_deputies([("Noor", "Sam")])
    expect outcome("D-102", deputy_ruling()) == [anns, "Dev 19285.72", "Eli 12857.14"]
    expect run_command("example --deal D-102").stdout.count("ruling S1 by Sam on 2026-07-20") == 2
    expect run_command("example").stdout.lines()[10..18] == [
      "Sam          0.00  12,000.00",
      "Vera         0.00       0.00",
      "",
      "Manager's team     Primary      Extra",
      "Mia             108,857.14       0.00",
      "Noor             56,142.86       0.00",
      "Vera            165,000.00  12,000.00",
      "",
    ]
  })
}

test "the manager and those above supersede the deputy, whatever the dates" with scenarios {
  n1 = halves("N1", each("Noor", "Vera"), each("07-15", "07-20", "07-25"))
  with_example(() => {
    write_deputies([("Noor", "Sam")])
    expect outcome("D-102", deputy_ruling() + n1)
      == [anns, "Dev 16071.43", "Eli 16071.43", "S1 superseded"]
  })
}

test "a deputy's later ruling supersedes, and two on one day conflict" with scenarios {
  later = dev_or_eli("S2", "Sam", "07-25", ["Dev,0,", "Eli,100,"])
  same_day = dev_or_eli("S2", "Sam", "07-20", ["Dev,0,", "Eli,100,"])
  with_example(() => {
    write_deputies([("Noor", "Sam")])
    expect outcome("D-102", deputy_ruling() + later)
      == [anns, "Eli 32142.86", "Dev ruled_out", "S1 superseded"]
    expect outcome("D-102", deputy_ruling() + same_day)
      == [anns, held_for_noor, "Sam stands in", "S1 conflicting", "S2 conflicting"]
  })
}

test "standing in doesn't reach a lower manager's disputes, or a second deputy" with scenarios {
  with_example(() => {
    expect outcome("D-102", deputy_ruling()) == [anns, held_for_noor, "S1 no_authority"]
    write_deputies([("Vera", "Sam")])
    expect outcome("D-102", deputy_ruling()) == [anns, held_for_noor, "S1 no_authority"]
    write_deputies([("Noor", "Cal"), ("Cal", "Sam")])
    expect outcome("D-102", deputy_ruling())
      == [anns, held_for_noor, "Cal stands in", "S1 no_authority"]
  })
}

test "a deputy's own manager gains no authority" with scenarios {
  with_example(() => {
    write_deputies([("Noor", "Cal")])
    expect outcome("D-102", deputy_ruling("Cal")) == [anns, "Dev 19285.72", "Eli 12857.14"]
    expect outcome("D-102", deputy_ruling("Mia"))
      == [anns, held_for_noor, "Cal stands in", "S1 no_authority"]
  })
}

test "a deputy who is above the manager keeps that rank" with scenarios {
  with_example(() => {
    write_deputies([("Noor", "Vera")])
    expect outcome("D-102", []) == [anns, held_for_noor, "Vera stands in"]
    expect outcome("D-102", tie_ruling() + halves("V1", "Vera", "07-15"))
      == [anns, "Dev 16071.43", "Eli 16071.43", "R1 superseded"]
  })
}

test "a deputy who ties can't rule on it, and the manager still can" with scenarios {
  deputy = each("Dev", "Eli")
  with_example(() => {
    write_deputies([("Noor", deputy), (deputy, "Sam")])
    expect outcome("D-102", deputy_ruling(deputy)) == [anns, held_for_noor, "S1 no_authority"]
    expect outcome("D-102", deputy_ruling("Sam")) == [anns, held_for_noor, "S1 no_authority"]
    expect outcome("D-102", deputy_ruling("Noor")) == [anns, "Dev 19285.72", "Eli 12857.14"]
  })
}
