// What the command prints for people: the summary, and a deal's explanation.

import json
import server/scenarios { CommandResult, run_command, write_file }
import ./example {
  dev_or_eli, refused, tie_ruling, unclaimed_ruling, with_example, write_deputies, write_rulings,
}

test "the summary gives each person's credit, each team's and the disputes" with scenarios {
  expected = """
    3 deals worth 173,000.50: 132,857.14 credited, 40,143.36 held

    Person    Primary      Extra
    Ann     27,857.14       0.00
    Bob     45,000.00       0.00
    Cal     36,000.00       0.00
    Dev          0.00       0.00
    Eli     24,000.00       0.00
    Mia          0.00       0.00
    Noor         0.00       0.00
    Sam          0.00  12,000.00
    Vera         0.00       0.00

    Manager's team     Primary      Extra
    Mia             108,857.14       0.00
    Noor             24,000.00       0.00
    Vera            132,857.14  12,000.00

    Dispute       Held  Goes to           Why
    D-102    32,142.86  Noor              Dev and Eli have equal claims as territory owner
    D-103     8,000.50  sales operations  nobody has a claim to it

    """
  with_example(() => {
    expect run_command("example") == CommandResult { stdout: expected }
  })
}

test "the summary lists each unapplied ruling by id, and a deal lists its own" with scenarios {
  with_example(() => {
    write_rulings(
      dev_or_eli("R3", "", "07-09", ["Dev,100,"]) + unclaimed_ruling("Vera") + tie_ruling("Mia")
    )
    no_authority =
      "no authority: by today's reporting lines and deputies, the dispute isn't its decider's"
    expect run_command("example").stdout.lines().last_items(4) == [
      "Ruling  Deal   Decided by        Why it doesn't apply",
      "R1      D-102  Mia               {no_authority}",
      "R2      D-103  Vera              {no_authority}",
      "R3      D-102  sales operations  "
        + "before the close: it's dated earlier than the day that the deal closed",
    ]
    expect run_command("example --deal D-103").stdout.lines().last_items(2) == [
      "Ruling  Deal   Decided by  Why it doesn't apply",
      "R2      D-103  Vera        {no_authority}",
    ]
  })
}

test "a dispute is shown as going to the deputy, and the totals stay as they were" with scenarios {
  with_example(() => {
    before = run_command("example").stdout
    write_deputies([("Noor", "Sam")])
    after = run_command("example").stdout
    expect after.cut_text("Dispute").0 == before.cut_text("Dispute").0
    expect after.lines().last_items(3) == [
      "Dispute       Held  Goes to           Why",
      "D-102    32,142.86  Sam for Noor      Dev and Eli have equal claims as territory owner",
      "D-103     8,000.50  sales operations  nobody has a claim to it",
    ]
    expect run_command("example --deal D-102").stdout.lines()[5..7] == [
      "Dispute       Held  Goes to       Why",
      "D-102    32,142.86  Sam for Noor  Dev and Eli have equal claims as territory owner",
    ]
  })
}

test "a deal's explanation gives the evidence that won, and why a claim lost" with scenarios {
  expected = """
    D-101: Acme Labs, closed on 2026-06-30 for 120,000.00

    Credited    Primary  Evidence
    Bob       45,000.00  owned the territory West from 2026-05-17
    Cal       36,000.00  managed Acme Group from 2025-01-01
    Eli       24,000.00  introduced Acme Labs on 2026-03-02; Ann met Acme Labs on 2026-03-12
    Ann       15,000.00  owned the territory West from 2024-01-01 to 2026-05-16; fading for 45 days

    Specialist      Extra  Rate
    Sam         12,000.00  10%

    Rejected  Why
    Dev       introduced Acme Labs on 2025-11-03, but nobody followed it up in time

    """
  with_example(() => {
    expect run_command("example --deal D-101") == CommandResult { stdout: expected }
    expect run_command("example --deal D-9") == refused(1, `there's no deal "D-9"`)
  })
}

test "an explanation says who had lost on their last day, and who only repeated" with scenarios {
  territories = """
    territory,person,first_day,last_day
    West,Ann,2024-01-01,
    West,Bob,2025-01-01,2026-05-16
    East,Dev,2025-01-01,
    """
  introductions = """
    person,customer,registered
    Eli,Acme Labs,2026-04-01
    Eli,Acme Labs,2026-06-20
    """
  with_example(() => {
    write_file("example/territories.csv", territories)
    write_file("example/introductions.csv", introductions)
    printed = run_command("example --deal D-101").stdout
    expect printed.lines().last_items(4) == [
      "Rejected  Why",
      "Bob       owned the territory West from 2025-01-01 to 2026-05-16, "
        + "but they had no recent meeting on their last day, and a joint owner did",
      "Eli       introduced Acme Labs on 2026-04-01, but nobody followed it up in time",
      "Eli       introduced Acme Labs on 2026-06-20, "
        + "but it was a repeat with no meeting to follow it up in time",
    ]
  })
}

test "a disputed deal's explanation gives the manager each side's evidence" with scenarios {
  expected = """
    D-102: Birch Foods, closed on 2026-07-10 for 45,000.00

    Credited    Primary  Evidence
    Ann       12,857.14  introduced Birch Foods on 2026-05-04; Dev met Birch Foods on 2026-05-20

    Dispute       Held  Goes to  Why
    D-102    32,142.86  Noor     Dev and Eli have equal claims as territory owner

    Tied  Evidence
    Dev   owned the territory East from 2025-01-01; Dev met Birch Foods on 2026-05-20
    Eli   owned the territory East from 2026-04-01; Eli met Birch Foods on 2026-06-02

    """
  with_example(() => {
    expect run_command("example --deal D-102") == CommandResult { stdout: expected }
  })
}

test "an account's last day and the day of an acquisition are read" with scenarios {
  expected = """
    D-101: Acme Labs, closed on 2025-03-31 for 1,000.00

    Credited  Primary  Evidence
    Ann        642.86  owned the territory West from 2024-01-01 to 2026-05-16
    Eli        257.14  introduced Acme Group on 2025-03-02; closed before a follow-up was due
    Cal        100.00  managed Acme Group from 2025-01-01 to 2025-03-01; fading for 30 days

    Specialist   Extra  Rate
    Sam         100.00  10%

    Rejected  Why
    Bob       owned the territory West from 2026-05-17, but it began after the close
    Dev       introduced Acme Group on 2025-02-28, but the buyer wasn't yet part of that company

    """
  with_example(() => {
    write_file("example/deals.csv", "id,customer,closed,value\nD-101,Acme Labs,2025-03-31,1000\n")
    write_file(
      "example/accounts.csv",
      "customer,person,first_day,last_day\nAcme Group,Cal,2025-01-01,2025-03-01\n",
    )
    write_file(
      "example/introductions.csv",
      "person,customer,registered\nDev,Acme Group,2025-02-28\nEli,Acme Group,2025-03-02\n",
    )
    expect run_command("example --deal D-101") == CommandResult { stdout: expected }
  })
}

test "an explanation shows each person's part of a ruling, beside what tied" with scenarios {
  expected = """
    D-102: Birch Foods, closed on 2026-07-10 for 45,000.00

    Credited    Primary  Evidence
    Ann       12,857.14  introduced Birch Foods on 2026-05-04; Dev met Birch Foods on 2026-05-20
    Dev       19,285.72  owned the territory East from 2025-01-01; Dev met Birch Foods on 2026-05-20; ruling R1 by Noor on 2026-07-20 gave them 60%: led the negotiation
    Eli       12,857.14  owned the territory East from 2026-04-01; Eli met Birch Foods on 2026-06-02; ruling R1 by Noor on 2026-07-20 gave them 40%

    """
  with_example(() => {
    write_rulings(tie_ruling())
    expect run_command("example --deal D-102") == CommandResult { stdout: expected }
  })
}

test "an explanation shows a ruling on unclaimed credit" with scenarios {
  expected = """
    D-103: Cobalt, closed on 2026-07-15 for 8,000.50

    Credited   Primary  Evidence
    Ann       2,667.37  ruling R2 by sales operations on 2026-07-20 gave them 33.34%
    Bob       2,666.57  ruling R2 by sales operations on 2026-07-20 gave them 33.33%
    Cal       2,666.56  ruling R2 by sales operations on 2026-07-20 gave them 33.33%

    """
  with_example(() => {
    write_rulings(unclaimed_ruling())
    expect run_command("example --deal D-103") == CommandResult { stdout: expected }
  })
}

test "an explanation rejects someone who is given 0, and keeps a note on one line" with scenarios {
  with_example(() => {
    write_rulings(dev_or_eli("R3", "Noor", "07-25", ["Dev,0,\"left\nearly\"", "Eli,100,"]))
    expect run_command("example --deal D-102").stdout.lines().last_items(2) == [
      "Rejected  Why",
      "Dev       owned the territory East from 2025-01-01; Dev met Birch Foods on 2026-05-20, "
        + "but ruling R3 by Noor on 2026-07-25 gave them 0%: left early",
    ]
  })
}

fn write_note(note: Str) {
  write_rulings(dev_or_eli("R1", "Noor", "07-20", ["Dev,60,\"{note}\"", "Eli,40,"]))
}

table Note     | written: Str             | shown: Str {
  lf           | "led the\nnegotiation"   | "led the negotiation"
  cr_lf        | "led the\r\nnegotiation" | "led the negotiation"
  cr           | "led the\rnegotiation"   | "led the negotiation"
  blank_line   | "led\r\n\r\nit"          | "led  it"
  seven_commas | "a,b,c,d,e,f,g,h"        | "a,b,c,d,e,f,g,h"
  six_commas   | "a,b,c,d\ne,f,g,h"       | "a,b,c,d e,f,g,h"
}

test "a note's line breaks are shown as spaces, and kept in the JSON" with scenarios {
  note = each(Note.all)
  with_example(() => {
    write_note(note.written)
    expect run_command("example --deal D-102").stdout.contains("60%: {note.shown}\n")
    printed = json.parse(run_command("example --deal D-102 --json").stdout)
    expect printed.at("awards").item(1).at("ruling").at("note").text() == note.written
  })
}
