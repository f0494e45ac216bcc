// The command's --policy and --json. Its other tests are beside this file, by subject, and
// example.tests has their helpers.

import server/scenarios { run_command, write_file }
import ./example {
  dev_or_eli, tie_ruling, unclaimed_ruling, with_example, write_deputies, write_rulings,
}

test "a policy changes the numbers that it names" with scenarios {
  with_example(() => {
    write_file("plan.json", `{"fade_days": 180, "departing_percent": 100}`)
    printed = run_command("example --deal D-101 --policy plan.json").stdout
    expect printed.contains("Ann       45,000.00") and printed.contains("Bob       15,000.00")
    expect printed.contains("Cal       36,000.00")
  })
}

test "a policy applies to the summary and the JSON too" with scenarios {
  with_example(() => {
    write_file("plan.json", `{"territory_weight": 0}`)
    expect run_command("example --policy plan.json").stdout.lines()[0]
      == "3 deals worth 173,000.50: 165,000.00 credited, 8,000.50 held"
    printed = json.parse(run_command("example --json --policy plan.json").stdout)
    expect printed.at("people").item(2).json() == `{"name":"Cal","primary":72000.00,"extra":0.00}`
  })
}

test "the JSON has the totals, the disputes and each deal's evidence" with scenarios {
  with_example(() => {
    printed = json.parse(run_command("example --json").stdout)
    expect printed.at("people").item(7).json() == `{"name":"Sam","primary":0.00,"extra":12000.00}`
    expect printed.at("teams").item(0).json() == `{"name":"Mia","primary":108857.14,"extra":0.00}`
    expect printed.at("disputes").item(0).at("manager").text() == "Noor"
    expect printed.at("disputes").item(1).json()
      == `{"deal":"D-103","amount":8000.50,"claimants":[]}`

    first_deal = printed.at("deals").item(0)
    expect first_deal.at("awards").item(3).json()
      == `{"person":"Ann","role":"territory_owner","amount":15000.00,"evidence":{"basis":`
        + `{"territory":{"person":"Ann","scope":"West","first_day":"2024-01-01",`
        + `"last_day":"2026-05-16"}},"days_gone":45}}`
    expect run_command("example --json --deal D-101").stdout == "{first_deal.json()}\n"
  })
}

test "the JSON has ruled credit, who was ruled out, and the unapplied rulings" with scenarios {
  with_example(() => {
    write_rulings(
      tie_ruling()
        + unclaimed_ruling()
        + dev_or_eli("R3", "Noor", "07-25", ["Dev,0,left", "Eli,100,"])
    )
    printed = json.parse(run_command("example --json").stdout)
    superseded = `[{"id":"R1","deal":"D-102","decided_by":"Noor","reason":"superseded"}]`
    tied = printed.at("deals").item(1)
    expect printed.at("unapplied_rulings").json() == superseded
    expect tied.at("unapplied_rulings").json() == superseded

    elis = tied.at("awards").item(1)
    expect elis.at("role").text() == "territory_owner" and elis.at("ruling").at("id").text() == "R3"
    expect elis.at("evidence").at("recent_meeting").at("date").text() == "2026-06-02"

    devs = tied.at("rejected").item(0)
    expect devs.at("reason").text() == "ruled_out"
    expect devs.at("evidence").at("recent_meeting").at("date").text() == "2026-05-20"
    expect devs.at("ruling").json()
      == `{"id":"R3","deal":"D-102","role":"territory_owner","decided_by":"Noor",`
        + `"decided":"2026-07-25","person":"Dev","percent":0.00,"note":"left"}`

    expect printed.at("deals").item(2).at("awards").item(0).json()
      == `{"person":"Ann","amount":2667.37,"ruling":{"id":"R2","deal":"D-103",`
        + `"decided":"2026-07-20","person":"Ann","percent":33.34}}`
  })
}

test "with no rulings, the JSON has just the fields that it always had" with scenarios {
  with_example(() => {
    expect not run_command("example --json").stdout.contains("ruling")
    expect run_command("example --json --deal D-103").stdout
      == `{"deal":{"id":"D-103","customer":"Cobalt","closed":"2026-07-15","value":8000.50},`
        + `"awards":[],"disputes":[{"deal":"D-103","amount":8000.50,"claimants":[]}],`
        + `"extras":[],"rejected":[]}`
        + "\n"
  })
}

test "the JSON gains a deputy beside the manager, and nothing else" with scenarios {
  command = each("example --json", "example --json --deal D-102")
  with_example(() => {
    before = run_command(command).stdout
    write_deputies([("Noor", "Sam")])
    after = run_command(command).stdout
    expect after != before
    expect after == before.replace(`"manager":"Noor"`, `"manager":"Noor","deputy":"Sam"`)
  })
}
