// These tests run the real main on a simulated machine, which starts with the example's files.

import server/scenarios { CommandResult, run_command, write_file }
import ./example {
  add_rows, anns, deputy_ruling, dev_or_eli, held_for_noor, on_owners, outcome, refused, retype,
  tie_ruling, unclaimed_ruling, with_example, write_deputies, write_owners, write_rulings,
}

test "the summary gives each person's credit, each team's and the disputes" with scenarios {
  expected = """
    3 deals worth 173,000.50: 132,857.14 credited, 40,143.36 held

    Person    Primary      Extra
    Ann     27,857.14       0.00
    Bob     45,000.00       0.00
    Cal     36,000.00       0.00
    Dev          0.00       0.00
    Eli     24,000.00       0.00
    Mia          0.00       0.00
    Noor         0.00       0.00
    Sam          0.00  12,000.00
    Vera         0.00       0.00

    Manager's team     Primary      Extra
    Mia             108,857.14       0.00
    Noor             24,000.00       0.00
    Vera            132,857.14  12,000.00

    Dispute       Held  Goes to           Why
    D-102    32,142.86  Noor              Dev and Eli have equal claims as territory owner
    D-103     8,000.50  sales operations  nobody has a claim to it

    """
  with_example(() => {
    expect run_command("example") == CommandResult { stdout: expected }
  })
}

test "a deal's explanation gives the evidence that won, and why a claim lost" with scenarios {
  expected = """
    D-101: Acme Labs, closed on 2026-06-30 for 120,000.00

    Credited    Primary  Evidence
    Bob       45,000.00  owned the territory West from 2026-05-17
    Cal       36,000.00  managed Acme Group from 2025-01-01
    Eli       24,000.00  introduced Acme Labs on 2026-03-02; Ann met Acme Labs on 2026-03-12
    Ann       15,000.00  owned the territory West from 2024-01-01 to 2026-05-16; fading for 45 days

    Specialist      Extra  Rate
    Sam         12,000.00  10%

    Rejected  Why
    Dev       introduced Acme Labs on 2025-11-03, but nobody followed it up in time

    """
  with_example(() => {
    expect run_command("example --deal D-101") == CommandResult { stdout: expected }
    expect run_command("example --deal D-9") == refused(1, `there's no deal "D-9"`)
  })
}

test "an explanation says who had lost on their last day, and who only repeated" with scenarios {
  territories = """
    territory,person,first_day,last_day
    West,Ann,2024-01-01,
    West,Bob,2025-01-01,2026-05-16
    East,Dev,2025-01-01,
    """
  introductions = """
    person,customer,registered
    Eli,Acme Labs,2026-04-01
    Eli,Acme Labs,2026-06-20
    """
  with_example(() => {
    write_file("example/territories.csv", territories)
    write_file("example/introductions.csv", introductions)
    printed = run_command("example --deal D-101").stdout
    expect printed.lines().last_items(4) == [
      "Rejected  Why",
      "Bob       owned the territory West from 2025-01-01 to 2026-05-16, "
        + "but they had no recent meeting on their last day, and a joint owner did",
      "Eli       introduced Acme Labs on 2026-04-01, but nobody followed it up in time",
      "Eli       introduced Acme Labs on 2026-06-20, "
        + "but it was a repeat with no meeting to follow it up in time",
    ]
  })
}

test "a disputed deal's explanation gives the manager each side's evidence" with scenarios {
  expected = """
    D-102: Birch Foods, closed on 2026-07-10 for 45,000.00

    Credited    Primary  Evidence
    Ann       12,857.14  introduced Birch Foods on 2026-05-04; Dev met Birch Foods on 2026-05-20

    Dispute       Held  Goes to  Why
    D-102    32,142.86  Noor     Dev and Eli have equal claims as territory owner

    Tied  Evidence
    Dev   owned the territory East from 2025-01-01; Dev met Birch Foods on 2026-05-20
    Eli   owned the territory East from 2026-04-01; Eli met Birch Foods on 2026-06-02

    """
  with_example(() => {
    expect run_command("example --deal D-102") == CommandResult { stdout: expected }
  })
}

test "a policy changes the numbers that it names" with scenarios {
  with_example(() => {
    write_file("plan.json", `{"fade_days": 180, "departing_percent": 100}`)
    printed = run_command("example --deal D-101 --policy plan.json").stdout
    expect printed.contains("Ann       45,000.00") and printed.contains("Bob       15,000.00")
    expect printed.contains("Cal       36,000.00")
  })
}

test "a policy applies to the summary and the JSON too" with scenarios {
  with_example(() => {
    write_file("plan.json", `{"territory_weight": 0}`)
    expect run_command("example --policy plan.json").stdout.lines()[0]
      == "3 deals worth 173,000.50: 165,000.00 credited, 8,000.50 held"
    printed = json.parse(run_command("example --json --policy plan.json").stdout)
    expect printed.at("people").item(2).json() == `{"name":"Cal","primary":72000.00,"extra":0.00}`
  })
}

test "an account's last day and the day of an acquisition are read" with scenarios {
  expected = """
    D-101: Acme Labs, closed on 2025-03-31 for 1,000.00

    Credited  Primary  Evidence
    Ann        642.86  owned the territory West from 2024-01-01 to 2026-05-16
    Eli        257.14  introduced Acme Group on 2025-03-02; closed before a follow-up was due
    Cal        100.00  managed Acme Group from 2025-01-01 to 2025-03-01; fading for 30 days

    Specialist   Extra  Rate
    Sam         100.00  10%

    Rejected  Why
    Bob       owned the territory West from 2026-05-17, but it began after the close
    Dev       introduced Acme Group on 2025-02-28, but the buyer wasn't yet part of that company

    """
  with_example(() => {
    write_file("example/deals.csv", "id,customer,closed,value\nD-101,Acme Labs,2025-03-31,1000\n")
    write_file(
      "example/accounts.csv",
      "customer,person,first_day,last_day\nAcme Group,Cal,2025-01-01,2025-03-01\n",
    )
    write_file(
      "example/introductions.csv",
      "person,customer,registered\nDev,Acme Group,2025-02-28\nEli,Acme Group,2025-03-02\n",
    )
    expect run_command("example --deal D-101") == CommandResult { stdout: expected }
  })
}

test "the JSON has the totals, the disputes and each deal's evidence" with scenarios {
  with_example(() => {
    printed = json.parse(run_command("example --json").stdout)
    expect printed.at("people").item(7).json() == `{"name":"Sam","primary":0.00,"extra":12000.00}`
    expect printed.at("teams").item(0).json() == `{"name":"Mia","primary":108857.14,"extra":0.00}`
    expect printed.at("disputes").item(0).at("manager").text() == "Noor"
    expect printed.at("disputes").item(1).json()
      == `{"deal":"D-103","amount":8000.50,"claimants":[]}`

    first_deal = printed.at("deals").item(0)
    expect first_deal.at("awards").item(3).json()
      == `{"person":"Ann","role":"territory_owner","amount":15000.00,"evidence":{"basis":`
        + `{"territory":{"person":"Ann","scope":"West","first_day":"2024-01-01",`
        + `"last_day":"2026-05-16"}},"days_gone":45}}`
    expect run_command("example --json --deal D-101").stdout == "{first_deal.json()}\n"
  })
}

test "editing a customer's parent changes a deal from before its parent_since" with scenarios {
  with_example(() => {
    retype("customers.csv", "Acme Group,2025-03-01", "Birch Foods,2026-12-01")
    expect run_command("example --deal D-101").stdout.lines()[2..5] == [
      "Credited     Primary  Evidence",
      "Eli       120,000.00  introduced Acme Labs on 2026-03-02; Ann met Acme Labs on 2026-03-12",
      "",
    ]
  })
}

test "entering a sold customer under a new name leaves its past deals alone" with scenarios {
  with_example(() => {
    before = run_command("example --deal D-101")
    add_rows("customers.csv", "Birch Labs,,Birch Foods,2026-12-01\n")
    add_rows("deals.csv", "D-104,Birch Labs,2026-12-15,10000.00\n")
    expect run_command("example --deal D-101") == before
    expect run_command("example --deal D-104").stdout.lines()[2..4] == [
      "Dispute       Held  Goes to  Why",
      "D-104    10,000.00  Noor     Dev and Eli have equal claims as territory owner",
    ]
  })
}

test "an explanation shows each person's part of a ruling, beside what tied" with scenarios {
  expected = """
    D-102: Birch Foods, closed on 2026-07-10 for 45,000.00

    Credited    Primary  Evidence
    Ann       12,857.14  introduced Birch Foods on 2026-05-04; Dev met Birch Foods on 2026-05-20
    Dev       19,285.72  owned the territory East from 2025-01-01; Dev met Birch Foods on 2026-05-20; ruling R1 by Noor on 2026-07-20 gave them 60%: led the negotiation
    Eli       12,857.14  owned the territory East from 2026-04-01; Eli met Birch Foods on 2026-06-02; ruling R1 by Noor on 2026-07-20 gave them 40%

    """
  with_example(() => {
    write_rulings(tie_ruling())
    expect run_command("example --deal D-102") == CommandResult { stdout: expected }
  })
}

test "an explanation shows a ruling on unclaimed credit" with scenarios {
  expected = """
    D-103: Cobalt, closed on 2026-07-15 for 8,000.50

    Credited   Primary  Evidence
    Ann       2,667.37  ruling R2 by sales operations on 2026-07-20 gave them 33.34%
    Bob       2,666.57  ruling R2 by sales operations on 2026-07-20 gave them 33.33%
    Cal       2,666.56  ruling R2 by sales operations on 2026-07-20 gave them 33.33%

    """
  with_example(() => {
    write_rulings(unclaimed_ruling())
    expect run_command("example --deal D-103") == CommandResult { stdout: expected }
  })
}

test "an explanation rejects someone who is given 0, and keeps a note on one line" with scenarios {
  with_example(() => {
    write_rulings(dev_or_eli("R3", "Noor", "07-25", ["Dev,0,\"left\nearly\"", "Eli,100,"]))
    expect run_command("example --deal D-102").stdout.lines().last_items(2) == [
      "Rejected  Why",
      "Dev       owned the territory East from 2025-01-01; Dev met Birch Foods on 2026-05-20, "
        + "but ruling R3 by Noor on 2026-07-25 gave them 0%: left early",
    ]
  })
}

fn write_note(note: Str) {
  write_rulings(dev_or_eli("R1", "Noor", "07-20", ["Dev,60,\"{note}\"", "Eli,40,"]))
}

table Note     | written: Str             | shown: Str {
  lf           | "led the\nnegotiation"   | "led the negotiation"
  cr_lf        | "led the\r\nnegotiation" | "led the negotiation"
  cr           | "led the\rnegotiation"   | "led the negotiation"
  blank_line   | "led\r\n\r\nit"          | "led  it"
  seven_commas | "a,b,c,d,e,f,g,h"        | "a,b,c,d,e,f,g,h"
  six_commas   | "a,b,c,d\ne,f,g,h"       | "a,b,c,d e,f,g,h"
}

test "a note's line breaks are shown as spaces, and kept in the JSON" with scenarios {
  note = each(Note.all)
  with_example(() => {
    write_note(note.written)
    expect run_command("example --deal D-102").stdout.contains("60%: {note.shown}\n")
    printed = json.parse(run_command("example --deal D-102 --json").stdout)
    expect printed.at("awards").item(1).at("ruling").at("note").text() == note.written
  })
}

test "the summary lists each unapplied ruling by id, and a deal lists its own" with scenarios {
  with_example(() => {
    write_rulings(
      dev_or_eli("R3", "", "07-09", ["Dev,100,"]) + unclaimed_ruling("Vera") + tie_ruling("Mia")
    )
    no_authority =
      "no authority: by today's reporting lines and deputies, the dispute isn't its decider's"
    expect run_command("example").stdout.lines().last_items(4) == [
      "Ruling  Deal   Decided by        Why it doesn't apply",
      "R1      D-102  Mia               {no_authority}",
      "R2      D-103  Vera              {no_authority}",
      "R3      D-102  sales operations  "
        + "before the close: it's dated earlier than the day that the deal closed",
    ]
    expect run_command("example --deal D-103").stdout.lines().last_items(2) == [
      "Ruling  Deal   Decided by  Why it doesn't apply",
      "R2      D-103  Vera        {no_authority}",
    ]
  })
}

test "the JSON has ruled credit, who was ruled out, and the unapplied rulings" with scenarios {
  with_example(() => {
    write_rulings(
      tie_ruling()
        + unclaimed_ruling()
        + dev_or_eli("R3", "Noor", "07-25", ["Dev,0,left", "Eli,100,"])
    )
    printed = json.parse(run_command("example --json").stdout)
    superseded = `[{"id":"R1","deal":"D-102","decided_by":"Noor","reason":"superseded"}]`
    tied = printed.at("deals").item(1)
    expect printed.at("unapplied_rulings").json() == superseded
    expect tied.at("unapplied_rulings").json() == superseded

    elis = tied.at("awards").item(1)
    expect elis.at("role").text() == "territory_owner" and elis.at("ruling").at("id").text() == "R3"
    expect elis.at("evidence").at("recent_meeting").at("date").text() == "2026-06-02"

    devs = tied.at("rejected").item(0)
    expect devs.at("reason").text() == "ruled_out"
    expect devs.at("evidence").at("recent_meeting").at("date").text() == "2026-05-20"
    expect devs.at("ruling").json()
      == `{"id":"R3","deal":"D-102","role":"territory_owner","decided_by":"Noor",`
        + `"decided":"2026-07-25","person":"Dev","percent":0.00,"note":"left"}`

    expect printed.at("deals").item(2).at("awards").item(0).json()
      == `{"person":"Ann","amount":2667.37,"ruling":{"id":"R2","deal":"D-103",`
        + `"decided":"2026-07-20","person":"Ann","percent":33.34}}`
  })
}

test "with no rulings, the JSON has just the fields that it always had" with scenarios {
  with_example(() => {
    expect not run_command("example --json").stdout.contains("ruling")
    expect run_command("example --json --deal D-103").stdout
      == `{"deal":{"id":"D-103","customer":"Cobalt","closed":"2026-07-15","value":8000.50},`
        + `"awards":[],"disputes":[{"deal":"D-103","amount":8000.50,"claimants":[]}],`
        + `"extras":[],"rejected":[]}`
        + "\n"
  })
}

test "a ruling releases its own dispute into the totals" with scenarios {
  with_example(() => {
    expect outcome("D-102", tie_ruling()) == [anns, "Dev 19285.72", "Eli 12857.14"]
    expect run_command("example").stdout.lines().last_items(7) == [
      "Manager's team     Primary      Extra",
      "Mia             108,857.14       0.00",
      "Noor             56,142.86       0.00",
      "Vera            165,000.00  12,000.00",
      "",
      "Dispute      Held  Goes to           Why",
      "D-103    8,000.50  sales operations  nobody has a claim to it",
    ]
  })
}

test "only sales operations rules on unclaimed credit" with scenarios {
  with_example(() => {
    expect outcome("D-103", unclaimed_ruling()) == ["Ann 2667.37", "Bob 2666.57", "Cal 2666.56"]
    expect outcome("D-103", unclaimed_ruling("Vera"))
      == ["8000.50 for operations", "R2 no_authority"]
  })
}

test "a ruling needs authority, and a date from the close on" with scenarios {
  with_example(() => {
    for rows in [tie_ruling("Vera"), tie_ruling(date: "07-10")] {
      expect outcome("D-102", rows) == [anns, "Dev 19285.72", "Eli 12857.14"]
    }

    for decider in ["Mia", "Dev", ""] {
      expect outcome("D-102", tie_ruling(decider)) == [anns, held_for_noor, "R1 no_authority"]
    }

    expect outcome("D-102", tie_ruling(date: "07-09"))
      == [anns, held_for_noor, "R1 before_the_close"]
  })
}

test "a later or higher ruling supersedes, and two of a rank conflict" with scenarios {
  r3 = dev_or_eli("R3", "Noor", "07-25", ["Dev,0,", "Eli,100,"])
  r4 = dev_or_eli("R4", "Vera", "07-15", ["Dev,50,", "Eli,50,"])
  r5 = dev_or_eli("R5", "Vera", "07-15", ["Dev,100,", "Eli,0,"])
  with_example(() => {
    expect outcome("D-102", tie_ruling() + r3)
      == [anns, "Eli 32142.86", "Dev ruled_out", "R1 superseded"]
    expect outcome("D-102", tie_ruling() + r3 + r4)
      == [anns, "Dev 16071.43", "Eli 16071.43", "R1 superseded", "R3 superseded"]
    expect outcome("D-102", tie_ruling() + r3 + r4 + r5)
      == [anns, held_for_noor, "R1 superseded", "R3 superseded", "R4 conflicting", "R5 conflicting"]
  })
}

test "a ruling follows a corrected value" with scenarios {
  with_example(() => {
    write_file("example/specialists.csv", "person,deal,percent\n")
    write_file(
      "example/deals.csv",
      "id,customer,closed,value\nD-102,Birch Foods,2026-07-10,70000\n",
    )
    expect outcome("D-102", tie_ruling()) == ["Ann 20000.00", "Dev 30000.00", "Eli 20000.00"]
  })
}

test "a ruling lapses unless it names just those who tie" with scenarios {
  with_example(() => {
    too_few = dev_or_eli("R1", "Noor", "07-20", ["Dev,100,"])
    too_many = dev_or_eli("R1", "Noor", "07-20", ["Dev,60,", "Eli,30,", "Ann,10,"])
    for rows in [too_few, too_many] {
      expect outcome("D-102", rows) == [anns, held_for_noor, "R1 no_such_dispute"]
    }

    write_file("example/meetings.csv", "person,customer,date\nDev,Birch Foods,2026-05-20\n")
    expect outcome("D-102", tie_ruling())
      == ["Dev 32142.86", anns, "Eli no_recent_meeting", "R1 no_such_dispute"]
  })
}

test "two ties for one role are ruled on apart" with scenarios {
  mias = on_owners("R1", "Mia", ["Ann,75", "Bob,25"])
  veras = on_owners("R2", "Vera", ["Cal,50", "Dev,50"])
  with_example(() => {
    write_owners([
      "Ann,2025-01-01,2026-03-31", "Bob,2025-01-01,2026-03-31", "Cal,2026-04-01,",
      "Dev,2026-04-01,",
    ])
    expect outcome("D", mias) == ["Ann 31500.00", "Bob 10500.00", "48000.00 for Vera"]
    expect outcome("D", mias + veras)
      == ["Cal 24000.00", "Dev 24000.00", "Ann 31500.00", "Bob 10500.00"]
  })
}

test "corrected records can change how much a ruling releases" with scenarios {
  ruling = on_owners("R1", "Mia", ["Ann,100", "Bob,0"], date: "04-10")
  with_example(() => {
    write_owners(
      ["Ann,2025-01-01,2026-01-02", "Bob,2025-01-01,2026-01-02", "Cal,2026-01-03,"],
      closed: "2026-04-01",
    )
    expect outcome("D", []) == ["Cal 89500.00", "500.00 for Mia"]
    expect outcome("D", ruling) == ["Cal 89500.00", "Ann 500.00", "Bob ruled_out"]

    write_owners(
      ["Ann,2025-01-01,2026-04-02", "Bob,2025-01-01,2026-04-02", "Cal,2026-04-03,"],
      closed: "2026-04-01",
    )
    expect outcome("D", ruling) == ["Ann 90000.00", "Cal started_after_close", "Bob ruled_out"]
  })
}

test "a successor who shares the handover day, and meets the buyer, ends the fading share"
    with scenarios {
  (bobs_first_day, expected) = each(
    ("2026-04-01", "Bob 45500.00, Ann 44500.00"),
    ("2026-03-31", "Bob 90000.00, Ann lost_on_last_day"),
  )
  with_example(() => {
    write_owners(["Ann,2025-01-01,2026-03-31", "Bob,{bobs_first_day},"], closed: "2026-04-01")
    write_file("example/meetings.csv", "person,customer,date\nBob,Dune,2026-03-31\n")
    expect outcome("D", []).join(", ") == expected
  })
}

test "names and rulings' ids are ordered by their bytes" with scenarios {
  split: List<Text> = ["R1,D-103,,,2026-07-20,ann,50,", "R1,D-103,,,2026-07-20,Zed,50,"]
  veras: List<Text> = ["R2", "R10"].map(id => "{id},D-103,,Vera,2026-07-20,ann,100,")
  with_example(() => {
    add_rows("people.csv", "ann,\nZed,\n")
    retype("deals.csv", "8000.50", "0.01")
    expect outcome("D-103", split) == ["Zed 0.01", "ann 0.00"]

    write_rulings(split + veras)
    printed = run_command("example").stdout
    expect printed.lines().last_items(2).map(line => line.cut(' ').0) == ["R10", "R2"]
  })
}

test "a manager who ties can't rule on it" with scenarios {
  with_example(() => {
    write_owners(["Mia,2025-01-01,", "Ann,2025-01-01,"])
    expect outcome("D", on_owners("R1", "Mia", ["Mia,50", "Ann,50"]))
      == ["90000.00 for Vera", "R1 no_authority"]
    expect outcome("D", on_owners("R1", "Vera", ["Mia,50", "Ann,50"]))
      == ["Ann 45000.00", "Mia 45000.00"]
    expect json.parse(run_command("example --json").stdout).at("teams").item(0).json()
      == `{"name":"Mia","primary":90000.00,"extra":0.00}`

    write_owners(["Vera,2025-01-01,", "Ann,2025-01-01,"])
    for decider in ["Vera", "Mia", "Ann"] {
      expect outcome("D", on_owners("R1", decider, ["Vera,50", "Ann,50"]))
        == ["90000.00 for operations", "R1 no_authority"]
    }

    expect outcome("D", on_owners("R1", "", ["Vera,50", "Ann,50"]))
      == ["Ann 45000.00", "Vera 45000.00"]
  })
}

test "a dispute is shown as going to the deputy, and the totals stay as they were" with scenarios {
  with_example(() => {
    before = run_command("example").stdout
    write_deputies([("Noor", "Sam")])
    after = run_command("example").stdout
    expect after.cut_text("Dispute").0 == before.cut_text("Dispute").0
    expect after.lines().last_items(3) == [
      "Dispute       Held  Goes to           Why",
      "D-102    32,142.86  Sam for Noor      Dev and Eli have equal claims as territory owner",
      "D-103     8,000.50  sales operations  nobody has a claim to it",
    ]
    expect run_command("example --deal D-102").stdout.lines()[5..7] == [
      "Dispute       Held  Goes to       Why",
      "D-102    32,142.86  Sam for Noor  Dev and Eli have equal claims as territory owner",
    ]
  })
}

test "the JSON gains a deputy beside the manager, and nothing else" with scenarios {
  command = each("example --json", "example --json --deal D-102")
  with_example(() => {
    before = run_command(command).stdout
    write_deputies([("Noor", "Sam")])
    after = run_command(command).stdout
    expect after != before
    expect after == before.replace(`"manager":"Noor"`, `"manager":"Noor","deputy":"Sam"`)
  })
}

fn halves(id: Str, decider: Str, date: Str) -> List<Text> {
  dev_or_eli(id, decider, date, ["Dev,50,", "Eli,50,"])
}

test "a deputy's ruling pays out, and gives the deputy no credit and no team" with scenarios {
  with_example(() => {
    write_deputies([("Noor", "Sam")])
    expect outcome("D-102", deputy_ruling()) == [anns, "Dev 19285.72", "Eli 12857.14"]
    expect run_command("example --deal D-102").stdout.count("ruling S1 by Sam on 2026-07-20") == 2
    expect run_command("example").stdout.lines()[10..18] == [
      "Sam          0.00  12,000.00",
      "Vera         0.00       0.00",
      "",
      "Manager's team     Primary      Extra",
      "Mia             108,857.14       0.00",
      "Noor             56,142.86       0.00",
      "Vera            165,000.00  12,000.00",
      "",
    ]
  })
}

test "the manager and those above supersede the deputy, whatever the dates" with scenarios {
  n1 = halves("N1", each("Noor", "Vera"), each("07-15", "07-20", "07-25"))
  with_example(() => {
    write_deputies([("Noor", "Sam")])
    expect outcome("D-102", deputy_ruling() + n1)
      == [anns, "Dev 16071.43", "Eli 16071.43", "S1 superseded"]
  })
}

test "a deputy's later ruling supersedes, and two on one day conflict" with scenarios {
  later = dev_or_eli("S2", "Sam", "07-25", ["Dev,0,", "Eli,100,"])
  same_day = dev_or_eli("S2", "Sam", "07-20", ["Dev,0,", "Eli,100,"])
  with_example(() => {
    write_deputies([("Noor", "Sam")])
    expect outcome("D-102", deputy_ruling() + later)
      == [anns, "Eli 32142.86", "Dev ruled_out", "S1 superseded"]
    expect outcome("D-102", deputy_ruling() + same_day)
      == [anns, held_for_noor, "Sam stands in", "S1 conflicting", "S2 conflicting"]
  })
}

test "standing in doesn't reach a lower manager's disputes, or a second deputy" with scenarios {
  with_example(() => {
    expect outcome("D-102", deputy_ruling()) == [anns, held_for_noor, "S1 no_authority"]
    write_deputies([("Vera", "Sam")])
    expect outcome("D-102", deputy_ruling()) == [anns, held_for_noor, "S1 no_authority"]
    write_deputies([("Noor", "Cal"), ("Cal", "Sam")])
    expect outcome("D-102", deputy_ruling())
      == [anns, held_for_noor, "Cal stands in", "S1 no_authority"]
  })
}

test "a deputy's own manager gains no authority" with scenarios {
  with_example(() => {
    write_deputies([("Noor", "Cal")])
    expect outcome("D-102", deputy_ruling("Cal")) == [anns, "Dev 19285.72", "Eli 12857.14"]
    expect outcome("D-102", deputy_ruling("Mia"))
      == [anns, held_for_noor, "Cal stands in", "S1 no_authority"]
  })
}

test "a deputy who is above the manager keeps that rank" with scenarios {
  with_example(() => {
    write_deputies([("Noor", "Vera")])
    expect outcome("D-102", []) == [anns, held_for_noor, "Vera stands in"]
    expect outcome("D-102", tie_ruling() + halves("V1", "Vera", "07-15"))
      == [anns, "Dev 16071.43", "Eli 16071.43", "R1 superseded"]
  })
}

test "a deputy who ties can't rule on it, and the manager still can" with scenarios {
  deputy = each("Dev", "Eli")
  with_example(() => {
    write_deputies([("Noor", deputy), (deputy, "Sam")])
    expect outcome("D-102", deputy_ruling(deputy)) == [anns, held_for_noor, "S1 no_authority"]
    expect outcome("D-102", deputy_ruling("Sam")) == [anns, held_for_noor, "S1 no_authority"]
    expect outcome("D-102", deputy_ruling("Noor")) == [anns, "Dev 19285.72", "Eli 12857.14"]
  })
}
