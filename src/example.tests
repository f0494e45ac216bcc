// Helpers for the command's tests, which run the real main on a simulated machine. It starts with
// the example's files.

import json
import server/scenarios { CommandResult, run_command, write_file }
import ./main

pub const example_files = embed "../example/"

pub fn with_example(scene: fn()) {
  scenarios.run(main.main, autostart: false, () => {
    for (name, contents) in example_files { write_file("example/{name}", contents) }
    scene()
  })
}

pub fn refused(exit_code: u8, message: Str) -> CommandResult {
  CommandResult { exit_code, stderr: "dealcredit: {message}\n" }
}

pub fn example_text(file: Str) -> Text {
  example_files.first_where(each => each.0 == file)?.1.utf8()
    else panic("the example has that file")
}

pub fn retype(file: Str, from: Str, to: Str) {
  write_file("example/{file}", example_text(file).replace(from, to))
}

pub fn add_rows(file: Str, rows: Str) { write_file("example/{file}", example_text(file) + rows) }

// Leaves the example's people with one deal, which only these owners of its territory can claim.
pub fn write_owners(tenures: [Text], closed: Str = "2026-04-06") {
  write_file(
    "example/territories.csv",
    "person,first_day,last_day,territory\n" + tenures.map(tenure => "{tenure},North\n").join(""),
  )
  write_file("example/customers.csv", "name,territory,parent,parent_since\nDune,North,,\n")
  write_file("example/deals.csv", "id,customer,closed,value\nD,Dune,{closed},90000\n")
  write_file("example/accounts.csv", "customer,person,first_day,last_day\n")
  write_file("example/introductions.csv", "person,customer,registered\n")
  write_file("example/meetings.csv", "person,customer,date\n")
  write_file("example/specialists.csv", "person,deal,percent\n")
}

// Adds the deputies to the example's people, under each heading. A pair is a manager and a deputy.
pub fn write_deputies(pairs: [(Str, Str)], headings: [Str] = ["deputy"]) {
  lines = example_text("people.csv").lines()
  rows = lines[1..].map(row => {
    deputy = pairs.first_where(pair => pair.0 == row.cut(',').0)?.1 else ""
    row + ",{deputy}".repeat(headings.size) + "\n"
  })

  write_file("example/people.csv", "{lines[0]},{headings.join(",")}\n" + rows.join(""))
}

pub const rulings_header: Text = "id,deal,role,decided_by,decided,person,percent,note"

pub fn write_rulings(rows: [Text], file: Str = "rulings.csv") {
  write_file("example/{file}", "{rulings_header}\n{rows.join("\n")}")
}

// Gives the rows of a ruling on D-102, in which Dev and Eli tie.
pub fn dev_or_eli(id: Str, decider: Str, date: Str, parts: [Str]) -> List<Text> {
  parts.map(part => "{id},D-102,territory_owner,{decider},2026-{date},{part}")
}

// Gives R1, which splits that tie 60 to 40.
pub fn tie_ruling(decider: Str = "Noor", date: Str = "07-20") -> List<Text> {
  dev_or_eli("R1", decider, date, ["Dev,60,led the negotiation", "Eli,40,"])
}

// Gives R2, which splits D-103 in thirds. Nobody has a claim to that deal.
pub fn unclaimed_ruling(decider: Str = "") -> List<Text> {
  ["Cal,33.33,", "Bob,33.33,", "Ann,33.34,"].map(part => "R2,D-103,,{decider},2026-07-20,{part}")
}

// Gives S1, in which Sam makes R1's split. He has authority only once he's named as a deputy.
pub fn deputy_ruling(decider: Str = "Sam") -> List<Text> {
  dev_or_eli("S1", decider, "07-20", ["Dev,60,", "Eli,40,"])
}

// Gives the rows of a ruling on the deal that `write_owners` leaves.
pub fn on_owners(id: Str, decider: Str, parts: [Str], date: Str = "07-20") -> List<Text> {
  parts.map(part => "{id},D,territory_owner,{decider},2026-{date},{part},")
}

// Gives a line for each award, dispute and rejection of a deal, and each ruling that doesn't apply.
pub fn outcome(deal: Str, rulings: [Text]) -> List<Text> {
  write_rulings(rulings)
  ran = run_command("example --json --deal {deal}")
  expect ran.exit_code == 0

  printed = json.parse(ran.stdout)
  var lines = List<Text>()
  for award in printed.at("awards").items() {
    lines.push("{award.at("person").text()} {award.at("amount").json()}")
  }

  for held in printed.at("disputes").items() {
    lines.push("{held.at("amount").json()} for {held.at("manager").opt_text() else "operations"}")
    if held.at("deputy").opt_text() is some(deputy) { lines.push("{deputy} stands in") }
  }

  for lost in printed.at("rejected").items() {
    lines.push("{lost.at("basis").at("territory").at("person").text()} {lost.at("reason").text()}")
  }

  unapplied = printed.root().get("unapplied_rulings") else return lines
  for ruling in unapplied.items() {
    lines.push("{ruling.at("id").text()} {ruling.at("reason").text()}")
  }

  lines
}

// What Ann has on D-102 as its introducer, whatever is ruled, and what's held between Dev and Eli.
pub const anns = "Ann 12857.14"
pub const held_for_noor = "32142.86 for Noor"
