// Rules on the example's disputes through the command, and checks who is paid.

import json
import server/scenarios { run_command, write_file }
import ./example {
  add_rows, anns, dev_or_eli, held_for_noor, on_owners, outcome, retype, tie_ruling,
  unclaimed_ruling, with_example, write_owners, write_rulings,
}

test "a ruling releases its own dispute into the totals" with scenarios {
  with_example(() => {
    expect outcome("D-102", tie_ruling()) == [anns, "Dev 19285.72", "Eli 12857.14"]
    expect run_command("example").stdout.lines().last_items(7) == [
      "Manager's team     Primary      Extra",
      "Mia             108,857.14       0.00",
      "Noor             56,142.86       0.00",
      "Vera            165,000.00  12,000.00",
      "",
      "Dispute      Held  Goes to           Why",
      "D-103    8,000.50  sales operations  nobody has a claim to it",
    ]
  })
}

test "only sales operations rules on unclaimed credit" with scenarios {
  with_example(() => {
    expect outcome("D-103", unclaimed_ruling()) == ["Ann 2667.37", "Bob 2666.57", "Cal 2666.56"]
    expect outcome("D-103", unclaimed_ruling("Vera"))
      == ["8000.50 for operations", "R2 no_authority"]
  })
}

test "a ruling needs authority, and a date from the close on" with scenarios {
  with_example(() => {
    for rows in [tie_ruling("Vera"), tie_ruling(date: "07-10")] {
      expect outcome("D-102", rows) == [anns, "Dev 19285.72", "Eli 12857.14"]
    }

    for decider in ["Mia", "Dev", ""] {
      expect outcome("D-102", tie_ruling(decider)) == [anns, held_for_noor, "R1 no_authority"]
    }

    expect outcome("D-102", tie_ruling(date: "07-09"))
      == [anns, held_for_noor, "R1 before_the_close"]
  })
}

test "a later or higher ruling supersedes, and two of a rank conflict" with scenarios {
  r3 = dev_or_eli("R3", "Noor", "07-25", ["Dev,0,", "Eli,100,"])
  r4 = dev_or_eli("R4", "Vera", "07-15", ["Dev,50,", "Eli,50,"])
  r5 = dev_or_eli("R5", "Vera", "07-15", ["Dev,100,", "Eli,0,"])
  with_example(() => {
    expect outcome("D-102", tie_ruling() + r3)
      == [anns, "Eli 32142.86", "Dev ruled_out", "R1 superseded"]
    expect outcome("D-102", tie_ruling() + r3 + r4)
      == [anns, "Dev 16071.43", "Eli 16071.43", "R1 superseded", "R3 superseded"]
    expect outcome("D-102", tie_ruling() + r3 + r4 + r5)
      == [anns, held_for_noor, "R1 superseded", "R3 superseded", "R4 conflicting", "R5 conflicting"]
  })
}

test "a ruling lapses unless it names just those who tie" with scenarios {
  with_example(() => {
    too_few = dev_or_eli("R1", "Noor", "07-20", ["Dev,100,"])
    too_many = dev_or_eli("R1", "Noor", "07-20", ["Dev,60,", "Eli,30,", "Ann,10,"])
    for rows in [too_few, too_many] {
      expect outcome("D-102", rows) == [anns, held_for_noor, "R1 no_such_dispute"]
    }

    write_file("example/meetings.csv", "person,customer,date\nDev,Birch Foods,2026-05-20\n")
    expect outcome("D-102", tie_ruling())
      == ["Dev 32142.86", anns, "Eli no_recent_meeting", "R1 no_such_dispute"]
  })
}

test "two ties for one role are ruled on apart" with scenarios {
  mias = on_owners("R1", "Mia", ["Ann,75", "Bob,25"])
  veras = on_owners("R2", "Vera", ["Cal,50", "Dev,50"])
  with_example(() => {
    write_owners([
      "Ann,2025-01-01,2026-03-31", "Bob,2025-01-01,2026-03-31", "Cal,2026-04-01,",
      "Dev,2026-04-01,",
    ])
    expect outcome("D", mias) == ["Ann 31500.00", "Bob 10500.00", "48000.00 for Vera"]
    expect outcome("D", mias + veras)
      == ["Cal 24000.00", "Dev 24000.00", "Ann 31500.00", "Bob 10500.00"]
  })
}

test "a manager who ties can't rule on it" with scenarios {
  with_example(() => {
    write_owners(["Mia,2025-01-01,", "Ann,2025-01-01,"])
    expect outcome("D", on_owners("R1", "Mia", ["Mia,50", "Ann,50"]))
      == ["90000.00 for Vera", "R1 no_authority"]
    expect outcome("D", on_owners("R1", "Vera", ["Mia,50", "Ann,50"]))
      == ["Ann 45000.00", "Mia 45000.00"]
    expect json.parse(run_command("example --json").stdout).at("teams").item(0).json()
      == `{"name":"Mia","primary":90000.00,"extra":0.00}`

    write_owners(["Vera,2025-01-01,", "Ann,2025-01-01,"])
    for decider in ["Vera", "Mia", "Ann"] {
      expect outcome("D", on_owners("R1", decider, ["Vera,50", "Ann,50"]))
        == ["90000.00 for operations", "R1 no_authority"]
    }

    expect outcome("D", on_owners("R1", "", ["Vera,50", "Ann,50"]))
      == ["Ann 45000.00", "Vera 45000.00"]
  })
}

test "names and rulings' ids are ordered by their bytes" with scenarios {
  split: List<Text> = ["R1,D-103,,,2026-07-20,ann,50,", "R1,D-103,,,2026-07-20,Zed,50,"]
  veras: List<Text> = ["R2", "R10"].map(id => "{id},D-103,,Vera,2026-07-20,ann,100,")
  with_example(() => {
    add_rows("people.csv", "ann,\nZed,\n")
    retype("deals.csv", "8000.50", "0.01")
    expect outcome("D-103", split) == ["Zed 0.01", "ann 0.00"]

    write_rulings(split + veras)
    printed = run_command("example").stdout
    expect printed.lines().last_items(2).map(line => line.cut(' ').0) == ["R10", "R2"]
  })
}
