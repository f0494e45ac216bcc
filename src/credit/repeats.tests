// Settles a deal of 90,000.00 whose buyer was registered several times. Ann owns it alone.

import ./handovers { after_ann, date, met, paid, since_2025 }
import ./records { Introduction, Name, Records }

fn registers(person: Name, day: Str, customer: Name = "Acme") -> Introduction {
  Introduction { person, customer, registered: date(day) }
}

fn introduced(introductions: List<Introduction>) -> Records {
  Records { ..after_ann([]), territories: [since_2025("Ann")], introductions }
}

fn every_30_days() -> Records {
  introduced([registers("Eli", "01-01"), registers("Eli", "01-31"), registers("Eli", "03-02")])
}

test "registering again doesn't keep an introduction from expiring" {
  expect paid(every_30_days(), "01-20") == "Ann 64285.71, Eli 25714.29"
  expect paid(every_30_days(), "03-20") == "Ann 90000.00"
}

test "a repeat earns its share only if it's followed up by the day of the close" {
  expect paid(Records { ..every_30_days(), meetings: [met("Ann", "03-20")] }, "03-20")
    == "Ann 64285.71, Eli 25714.29"
  expect paid(Records { ..every_30_days(), meetings: [met("Ann", "03-21")] }, "03-20")
    == "Ann 90000.00"
}

test "a repeat's follow-up has to come by its own deadline" {
  expect paid(Records { ..every_30_days(), meetings: [met("Ann", "04-01")] }, "05-01")
    == "Ann 64285.71, Eli 25714.29"
  expect paid(Records { ..every_30_days(), meetings: [met("Ann", "04-02")] }, "05-01")
    == "Ann 90000.00"
}

test "registering the buyer after its parent is a repeat, but someone else's first isn't" {
  facts = introduced([
    registers("Eli", "01-01", "Group"),
    registers("Eli", "03-02"),
    registers("Dev", "03-05"),
  ])
  expect paid(facts, "03-20") == "Ann 64285.71, Dev 25714.29"
}
