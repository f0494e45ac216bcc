// What the command accepts as input, and how it refuses the rest.

import random
import server/scenarios { CommandResult, remove_file, run_command, write_file }
import ./example {
  add_rows, anns, deputy_ruling, dev_or_eli, example_files, example_text, outcome, refused, retype,
  rulings_header, tie_ruling, unclaimed_ruling, with_example, write_deputies, write_rulings,
}

// Any file.

test "a missing file or header isn't taken for an empty list" with scenarios {
  with_example(() => {
    expect run_command("nowhere") == refused(2, "nowhere/people.csv: no such file or folder")
    write_file("example/meetings.csv", each("", "Ann,Cobalt,2026-01-01\n"))
    expect run_command("example")
      == refused(1, "meetings.csv: the header has no column named person")
  })
}

test "a file that isn't UTF-8 can't be read" with scenarios {
  zoe_in_latin_1: List<u8> = ['Z', 'o', 0xe9]
  with_example(() => {
    write_file("example/people.csv", concat([example_text("people.csv"), zoe_in_latin_1, ",Vera"]))
    expect run_command("example") == refused(2, "example/people.csv: it isn't UTF-8 text")
  })
}

test "a byte order mark, CR LF and the order of the columns change nothing" with scenarios {
  command = each("example", "example --json")
  with_example(() => {
    before = run_command(command)
    for (file, _) in example_files {
      lines = example_text(file).lines().map(line => line.split(',').list().reversed().join(","))
      write_file("example/{file}", "\u{feff}{lines.join("\r\n")}\r\n")
    }

    expect before.exit_code == 0 and run_command(command) == before
  })
}

table BadDeal | row: Str                    | message: Str {
  misspelled  | "\nD,Acne,2026-01-01,5"     | `"Acne" isn't among the customers, on line 3`
  negative    | "D,Cobalt,2026-01-01,-5"    | "value: can't be negative, on line 2"
  part_cent   | "D,Cobalt,2026-01-01,5.001" | "value: must be a number with at most 2 decimal places, on line 2"
  no_such_day | "D,Cobalt,2026-02-30,5"     | "closed: must be a date, such as 2026-01-02, on line 2"
  blank_id    | " ,Cobalt,2026-01-01,5"     | "id: can't be blank, on line 2"
  bare_comma  | "D,Cobalt,2026-01-01,5,000" | "a row has a different number of cells than the header, on line 2"
}

test "a mistake in a record is reported with its file and line" with scenarios {
  bad = each(BadDeal.all)
  with_example(() => {
    write_file("example/deals.csv", "id,customer,closed,value\n{bad.row}\n")
    expect run_command("example") == refused(1, "deals.csv: {bad.message}")
  })
}

test "a slip in any one cell is refused, or else changes no total" with scenarios {
  file = example_files[each(0..example_files.size)].0
  with_example(() => {
    totals = run_command("example").stdout.cut_text("Dispute").0
    rows = example_text(file).lines().map(line => line.split(',').map(cell => "{cell}"))
    for line, row in rows {
      for column in 0..row.size {
        var slipped = copy rows
        slipped[line][column] += "x"
        write_file("example/{file}", slipped.map(cells => cells.join(",")).join("\n"))
        ran = run_command("example")
        expect ran.exit_code == 1 or ran.stdout.starts_with(totals)
      }
    }
  })
}

test "a value, a deputy and a note are checked only in their own files" with scenarios {
  lines = example_text("meetings.csv").lines()
  rows = lines[1..].map(row => "{row},8.000,Sam,\"a,b,c,d,\ne,f,g,h\"\n")
  with_example(() => {
    before = run_command("example")
    write_file("example/meetings.csv", "{lines[0]},value,Deputy,note\n{rows.join("")}")
    expect before.exit_code == 0 and run_command("example") == before
  })
}

test "a slip in a cell is reported first, then a misnamed file, then a contradiction"
    with scenarios {
  with_example(() => {
    retype("deals.csv", "8000.50", "8.000")
    write_rulings([], "Rulings.csv")
    retype("territories.csv", "West,Bob", "Wset,Bob")
    expect run_command("example") == refused(1, three_decimals)

    write_file("example/deals.csv", example_text("deals.csv"))
    expect run_command("example") == misnamed_file("Rulings.csv")

    remove_file("example/Rulings.csv")
    write_rulings([])
    expect run_command("example") == no_customers("Wset", 3)
  })
}

// People and their deputies.

test "a loop in the reporting lines is reported with its line" with scenarios {
  with_example(() => {
    write_file("example/people.csv", "name,manager\nAnn,\nBob,\nCal,Dev\nDev,Cal\nEli,\nSam,\n")
    expect run_command("example")
      == refused(1, `people.csv: the line above "Cal" leads back to "Cal", on line 4`)
  })
}

test "the people still need their manager column" with scenarios {
  with_example(() => {
    write_file("example/people.csv", "name,deputy\n")
    expect run_command("example")
      == refused(1, "people.csv: the header has no column named manager")
  })
}

test "the people's other columns are ignored" with scenarios {
  with_example(() => {
    before = run_command("example")
    write_deputies([("Noor", "Sam")], ["office"])
    expect run_command("example") == before
    write_deputies([("Noor", "Sam")], ["deputy", "deputy_email"])
    expect run_command("example --deal D-102").stdout.contains("Sam for Noor")
  })
}

test "an unknown deputy, or someone who is their own, is reported with its line" with scenarios {
  with_example(() => {
    write_deputies([("Noor", "Zed")])
    expect run_command("example")
      == refused(1, `people.csv: "Zed" isn't among the people, on line 4`)
    write_deputies([("Noor", "Noor")])
    expect run_command("example") == refused(1, `people.csv: "Noor" is their own deputy, on line 4`)
    write_deputies([("Noor", "Mia"), ("Mia", "Noor")])
    expect run_command("example").exit_code == 0
  })
}

test "a deputy column of empty cells gives the same answers as none" with scenarios {
  command = each("example", "example --json", "example --deal D-102")
  with_example(() => {
    without = run_command(command)
    write_deputies([])
    expect without.exit_code == 0 and run_command(command) == without
    expect not without.stdout.contains("deputy")
  })
}

fn misnamed_column(heading: Str) -> CommandResult {
  refused(1, "people.csv: the header has \"{heading}\", but no column named deputy")
}

test "a misnamed column of deputies is refused" with scenarios {
  heading = each("Deputy", "deputies", " deputy")
  with_example(() => {
    write_deputies([("Noor", "Sam")], [heading])
    expect run_command("example") == misnamed_column(heading)
  })
}

// Territories.

fn no_customers(territory: Str, line: Int) -> CommandResult {
  refused(
    1,
    "territories.csv: no customer is in the territory \"{territory}\" "
      + "(check its spelling, and leave out territories that have no customers), on line {line}",
  )
}

test "a misspelled territory is refused" with scenarios {
  with_example(() => {
    retype("territories.csv", "West,Bob", "Wset,Bob")
    expect run_command("example") == no_customers("Wset", 3)
    retype("territories.csv", "East,Eli", "East ,Eli")
    expect run_command("example") == no_customers("East ", 5)
  })
}

test "a territory is refused at its first row, until it has a customer" with scenarios {
  north = "North,Sam,2026-01-01,\n".repeat(each(1, 2))
  with_example(() => {
    before = run_command("example")
    add_rows("territories.csv", north)
    expect run_command("example") == no_customers("North", 6)
    add_rows("customers.csv", "Dune,North,,\n")
    expect run_command("example") == before
  })
}

// Deals' values.

const three_decimals =
  "deals.csv: value: three digits after the point could mean thousands, so write it "
    + "like 8000 or 8.00, on line 4"

test "a value with three digits after the point is refused" with scenarios {
  with_example(() => {
    before = run_command("example")
    for value in ["8.000", "8.500", "8000.500"] {
      retype("deals.csv", "8000.50", value)
      expect run_command("example") == refused(1, three_decimals)
    }

    for value in ["8000.5", "8000.5000"] {
      retype("deals.csv", "8000.50", value)
      expect run_command("example") == before
    }
  })
}

test "no value whose thousands are marked by a point is credited" (seed: u64) with scenarios {
  var rng = random.new(seed)
  (before, after) = [("", ""), ("+", ""), (" ", " "), ("", "\t")][rng.below(4)]

  // Any other last digit would be a fraction of a cent, which has its own message.
  value = "{1 + rng.below(999)}.{rng.below(100).zero_pad(2)}0"
  with_example(() => {
    retype("deals.csv", "8000.50", "{before}{value}{after}")
    expect run_command("example") == refused(1, three_decimals)
  })
}

// Rulings' rows.

test "a table of rulings with just its header gives the same answers as none" with scenarios {
  command = each("example", "example --json", "example --deal D-102")
  with_example(() => {
    without = run_command(command)
    write_rulings([])
    expect without.exit_code == 0 and run_command(command) == without
  })
}

test "the rulings need their note column" with scenarios {
  with_example(() => {
    write_file("example/rulings.csv", rulings_header.trim_suffix(",note"))
    expect run_command("example") == refused(1, "rulings.csv: the header has no column named note")
  })
}

const rows_differ = `the rows of the ruling "R1" differ in deal, role, decider or date, on line 3`

table BadRuling | good: Str         | bad: Str   | message: Str {
  short         | ",40,"            | ",39.99,"  | `the percents of the ruling "R1" don't add up to 100, on line 2`
  too_fine      | ",40,"            | ",40.001," | "percent: must be a number with at most 2 decimal places, on line 3"
  too_much      | ",40,"            | ",140,"    | "percent: must be 0 to 100, on line 3"
  twice         | "Eli"             | "Dev"      | `"Dev" is listed twice, on line 3`
  stranger      | "Eli"             | "Zed"      | `"Zed" isn't among the people, on line 3`
  other_date    | "07-20"           | "07-21"    | rows_differ
  other_decider | "Noor"            | "Vera"     | rows_differ
  no_such_role  | "territory_owner" | "owner"    | "role: must be one of the allowed values (territory_owner, account_manager, introducer), on line 3"
}

test "a mistake in a ruling is reported with one of its lines" with scenarios {
  change = each(BadRuling.all)
  with_example(() => {
    write_rulings([tie_ruling()[0], tie_ruling()[1].replace(change.good, change.bad)])
    expect run_command("example") == refused(1, "rulings.csv: {change.message}")
  })
}

test "a ruling on an unknown deal, or with no header, is refused" with scenarios {
  with_example(() => {
    write_rulings(tie_ruling().map(row => row.replace("D-102", "D-999")))
    expect run_command("example")
      == refused(1, `rulings.csv: "D-999" isn't among the deals, on line 2`)
    write_file("example/rulings.csv", each("", tie_ruling()[0]))
    expect run_command("example") == refused(1, "rulings.csv: the header has no column named id")
  })
}

fn swallowed_rows(line: Int) -> CommandResult {
  refused(
    1,
    "rulings.csv: note: has a line break and seven or more commas, "
      + "so a stray quote may have swallowed the rows below, on line {line}",
  )
}

test "a note whose stray quote swallows a ruling is refused" with scenarios {
  with_example(() => {
    write_rulings(
      dev_or_eli("R1", "Noor", "07-20", ["Dev,60,", `Eli,40,"as agreed`])
        + dev_or_eli("R2", "Vera", "07-25", ["Dev,0,", `Eli,100,sold the 27"`])
    )
    expect run_command("example") == swallowed_rows(3)
  })
}

test "no stray quote swallows a row, wherever the notes' column is" (seed: u64) with scenarios {
  var rng = random.new(seed)
  var rows = ([rulings_header] + tie_ruling() + unclaimed_ruling()).map(
    row => row.split(',').map(cell => "{cell}")
  )
  opens = 1 + rng.below(rows.size - 2)
  closes = opens + 1 + rng.below(rows.size - opens - 1)
  rows[opens][7] = `"as agreed`
  rows[closes][7] = `sold the 27"`

  column = rng.below(8)
  for edit cells in rows { cells.swap(7, column) }
  ending: Str = if rng.below(2) == 0 { "\n" } else { "\r\n" }
  with_example(() => {
    write_file("example/rulings.csv", rows.map(cells => cells.join(",")).join(ending))
    expect run_command("example") == swallowed_rows(opens + 1)
  })
}

// The name of the rulings' file.

fn misnamed_file(name: Str) -> CommandResult {
  refused(1, "the folder has \"{name}\", but no file named rulings.csv")
}

test "a misnamed file of rulings is refused, unless it's beside the right one" with scenarios {
  name = each("Rulings.csv", "ruling.csv", "rulings (1).CSV")
  with_example(() => {
    write_file("example/{name}", "unread")
    expect run_command("example") == misnamed_file(name)
    expect outcome("D-102", tie_ruling()) == [anns, "Dev 19285.72", "Eli 12857.14"]
  })
}

test "the folder's other files are ignored" with scenarios {
  name = each("rulings.csv.bak", "old rulings.csv", "rules.csv")
  with_example(() => {
    before = run_command("example")
    write_file("example/{name}", "unread")
    expect run_command("example") == before
    expect outcome("D-102", tie_ruling()) == [anns, "Dev 19285.72", "Eli 12857.14"]
  })
}

fn in_any_case(text: Str, edit rng: random.Rng) -> Text {
  var typed = ""
  for letter in text.chars {
    typed.add(if rng.below(2) == 0 { "{letter}" } else { "{letter}".upper_ascii() })
  }

  typed
}

fn any_padding(edit rng: random.Rng) -> Text {
  pieces: List<Text> = ["", " ", "s", "y", "ies", "_2026", " (é)", ".csv"]
  pieces[rng.below(pieces.size)]
}

test "however its column and file are named, a deputy's ruling is paid or refused" (seed: u64)
    with scenarios {
  var rng = random.new(seed), heading: Text = "deputy", file: Text = "rulings.csv"
  match rng.below(3) {
    0 => heading = in_any_case("{any_padding(edit rng)}deput{any_padding(edit rng)}", edit rng)
    1 => file = in_any_case("ruling{any_padding(edit rng)}.csv", edit rng)
    else => {}
  }

  with_example(() => {
    write_deputies([("Noor", "Sam")], [heading])
    write_rulings(deputy_ruling(), file)
    ran = run_command("example --deal D-102")
    if heading != "deputy" {
      expect ran == misnamed_column(heading)
    } else if file != "rulings.csv" {
      expect ran == misnamed_file(file)
    } else {
      expect ran.stdout.contains("Dev       19,285.72")
    }
  })
}

// The policy.

test "a policy with a misspelled name or an impossible number is refused" with scenarios {
  with_example(() => {
    write_file("plan.json", `{"fade_day": 180}`)
    expect run_command("example --policy plan.json")
      == refused(1, `the policy: line 1: fade_day isn't allowed here. Did you mean fade_days?`)
    write_file("plan.json", `{"departing_percent": 101}`)
    expect run_command("example --policy plan.json")
      == refused(1, `the policy: "departing_percent": must be 0 to 100`)
  })
}
