// Settles a deal of 90,000.00 after several handovers. Days are written as "04-15", in 2026.

import time { Date }
import ./book { Book }
import ./policy { Policy }
import ./records { Customer, Deal, DealValue, Meeting, Name, Person, Records, Tenure }
import ./settlement { settle_deal }

const from_full = Policy { departing_percent: 100 }

pub fn date(day: Str, year: Int = 2026) -> Date {
  Date.parse("{year}-{day}") else panic("a test's days are real")
}

fn holds(person: Name, first: Str, last: Str? = none) -> Tenure {
  Tenure { person, scope: "West", first_day: date(first), last_day: last.map(day => date(day)) }
}

pub fn since_2025(person: Name, last: Str? = none) -> Tenure {
  Tenure { ..holds(person, "01-01", last), first_day: Date { year: 2025, month: 1, day: 1 } }
}

pub fn met(person: Name, day: Str, year: Int = 2026) -> Meeting {
  Meeting { person, customer: "Acme", date: date(day, year) }
}

// Ann owns the buyer's territory until March 31, and then these people do.
pub fn after_ann(successors: List<Tenure>) -> Records {
  team: List<Name> = ["Ann", "Bob", "Cal", "Dev", "Eli"]
  Records {
    people: team.map(name => Person { name, manager: "Mia" }) + [Person { name: "Mia" }],
    customers: [
      Customer { name: "Acme", territory: "West", parent: "Group" },
      Customer { name: "Group" },
    ],
    territories: [since_2025("Ann", "03-31")] + successors,
  }
}

fn bob_covers() -> Records {
  after_ann([holds("Bob", "04-01", "04-15"), holds("Cal", "04-16")])
}

// Gives a line such as "Ann 600.00, Bob/Dev 400.00 held for Mia".
pub fn paid(
  facts: Records,
  closed: Str,
  plan: Policy = Policy {},
  value: DealValue = 90_000,
) -> Text {
  deal = Deal { id: "D1", customer: "Acme", closed: date(closed), value }
  outcome = settle_deal(Book(Records { ..facts, deals: [deal] }), deal, plan)
  credited = outcome.awards.map(award => "{award.person} {award.amount}").sorted()
  held = outcome.disputes.map(dispute => {
    names = dispute.claimants.map(claimant => claimant.basis.person()).join("/")
    "{names} {dispute.amount} held for {dispute.manager else "sales operations"}"
  })

  (credited + held).join(", ")
}

test "a second leaver's share fades from what was theirs on their last day" {
  expect paid(bob_covers(), "04-15", from_full) == "Ann 75000.00, Bob 15000.00"
  expect paid(bob_covers(), "04-16", from_full) == "Ann 74000.00, Bob 14833.33, Cal 1166.67"
  expect paid(bob_covers(), "05-20", from_full) == "Ann 40000.00, Bob 9166.66, Cal 40833.34"
  expect paid(bob_covers(), "05-20") == "Ann 20000.00, Bob 16041.66, Cal 53958.34"
}

test "an earlier leaver still counts against it after fading out" {
  expect paid(bob_covers(), "06-28", from_full) == "Ann 1000.00, Bob 2666.66, Cal 86333.34"
  expect paid(bob_covers(), "06-29", from_full) == "Bob 2500.00, Cal 87500.00"
  expect paid(bob_covers(), "07-14", from_full) == "Cal 90000.00"
}

test "an earlier leaver still counts against it after coming back" {
  facts = after_ann([
    holds("Bob", "04-01", "04-15"),
    holds("Cal", "04-16", "04-30"),
    holds("Ann", "05-01"),
  ])
  expect paid(facts, "04-30") == "Ann 30000.00, Bob 21875.00, Cal 38125.00"
  expect paid(facts, "05-01") == "Ann 49565.98, Bob 21583.33, Cal 18850.69"
}

test "each earlier leaver's share is worked out by the same rule" {
  facts = after_ann([
    holds("Bob", "04-01", "04-03"),
    holds("Cal", "04-04", "04-06"),
    holds("Dev", "04-07"),
  ])
  expect paid(facts, "04-07") == "Ann 41500.00, Bob 22216.66, Cal 12620.69, Dev 13662.65"
  expect paid(facts, "05-01") == "Ann 29500.00, Bob 16016.66, Cal 9217.36, Dev 35265.98"
}

test "a parent's account manager who filled a gap fades like any other leaver" {
  facts = Records {
    people: after_ann([]).people,
    customers: [Customer { name: "Acme", parent: "Group" }, Customer { name: "Group" }],
    accounts: [
      Tenure { ..since_2025("Ann", "03-31"), scope: "Acme" },
      Tenure { ..since_2025("Bob"), scope: "Group" },
      Tenure { ..holds("Cal", "04-16"), scope: "Acme" },
    ],
  }

  expect paid(facts, "05-20", from_full) == "Ann 40000.00, Bob 9166.66, Cal 40833.34"
}

test "those who left on the same day have one share between them" {
  var facts = bob_covers()
  facts.territories.push(holds("Dev", "04-01", "04-15"))
  expect paid(facts, "05-20", from_full)
    == "Ann 40000.00, Cal 40833.34, Bob/Dev 9166.66 held for Mia"
}

test "an earlier leaver who had faded out by the last day takes nothing from it" {
  facts = after_ann([holds("Bob", "04-01", "06-29"), holds("Cal", "06-30")])
  expect paid(facts, "06-30") == "Bob 44500.00, Cal 45500.00"
}

test "an earlier leaver who had come back by the last day takes nothing from it" {
  facts = after_ann([holds("Bob", "04-01", "04-15"), holds("Ann", "04-15")])
  expect paid(facts, "04-16") == "Ann 45500.00, Bob 44500.00"
}

test "a share between two counts against a later leaver until both have come back" {
  var facts =
    after_ann([since_2025("Dev", "03-31"), holds("Bob", "04-01", "04-15"), holds("Ann", "04-10")])

  expect paid(facts, "04-16", from_full) == "Ann 8583.34, Bob 7416.66, Dev 74000.00"
  facts.territories.push(holds("Dev", "04-15"))
  expect paid(facts, "04-16", from_full) == "Bob 29666.66, Ann/Dev 60333.34 held for Mia"
}

test "meetings by their last day decide who gets a share between two, and it only shrinks" {
  var facts = bob_covers()
  facts.territories.push(holds("Dev", "04-01", "04-15"))
  facts.meetings = [met("Dev", "04-10"), met("Bob", "05-01")]
  expect paid(facts, "04-16", from_full) == "Ann 74000.00, Cal 1166.67, Dev 14833.33"
  expect paid(facts, "05-20", from_full) == "Ann 40000.00, Cal 40833.34, Dev 9166.66"
}

// Ann and Bob own the territory together, until Bob leaves on March 31.
fn bob_leaves_ann(meetings: List<Meeting>) -> Records {
  Records {
    ..after_ann([]),
    territories: [since_2025("Ann"), since_2025("Bob", "03-31")],
    meetings,
  }
}

test "a joint owner who would have lost on their last day gains nothing by leaving" {
  var facts = bob_leaves_ann([each(met("Ann", "03-20"), met("Ann", "12-31", year: 2025))])
  expect paid(facts, "03-31") == "Ann 90000.00"
  expect paid(facts, "04-01") == "Ann 90000.00"

  facts.meetings.push(met("Bob", "04-01"))
  expect paid(facts, "03-31") == "Ann 90000.00"
  expect paid(facts, "04-01") == "Ann 90000.00"
}

test "a joint owner who would have won or tied on their last day has a fading share" {
  facts = bob_leaves_ann([each(met("Bob", "03-20"), met("Ann", "12-30", year: 2025))])
  expect paid(facts, "04-01") == "Ann 45500.00, Bob 44500.00"
}

// Ann and Bob both leave on March 31, and Cal takes over.
fn both_leave(meetings: List<Meeting>) -> Records {
  Records { ..after_ann([since_2025("Bob", "03-31"), holds("Cal", "04-01")]), meetings }
}

test "of two who left together, the one who won on their last day keeps the share" {
  facts = both_leave([met("Ann", "01-02"), met("Bob", "04-05")])
  expect paid(facts, "04-01") == "Ann 44500.00, Cal 45500.00"
  expect paid(facts, "04-06") == "Ann 42000.00, Cal 48000.00"
}

test "two who tied on their last day aren't separated by a later meeting, or one going stale" {
  held = "Cal 48000.00, Ann/Bob 42000.00 held for Mia"
  expect paid(both_leave([met("Bob", "04-05")]), "04-06") == held
  expect paid(both_leave([met("Ann", "01-02"), met("Bob", "03-31")]), "04-06") == held
}

test "someone who lost on their last day gets nothing when the winner comes back" {
  var facts = both_leave([met("Ann", "01-02"), met("Bob", "04-05")])
  facts.territories[2].last_day = date("04-15")
  facts.territories.push(holds("Ann", "04-16"))
  expect paid(facts, "04-16") == "Ann 64041.67, Cal 25958.33"
}

test "someone who lost on their last day takes nothing from a later leaver's part" {
  managers = [since_2025("Ann", "04-15"), since_2025("Bob", "03-31"), holds("Cal", "04-16")]
  facts = Records {
    people: after_ann([]).people,
    customers: [Customer { name: "Acme" }],
    accounts: managers.map(held => Tenure { ..held, scope: "Acme" }),
    meetings: [met("Ann", "03-20")],
  }

  expect paid(facts, "04-16") == "Ann 44500.00, Cal 45500.00"
}

test "losing on the latest departure doesn't revive an older share" {
  var facts = after_ann([holds("Bob", "04-01"), holds("Ann", "04-10", "04-15")])
  facts.meetings = [met("Bob", "04-05")]
  expect paid(facts, "04-09") == "Ann 40500.00, Bob 49500.00"
  expect paid(facts, each("04-15", "04-16")) == "Bob 90000.00"
}

// Five people own the territory together, until these of them leave on March 31.
fn five_owners(leavers: [Name]) -> Records {
  var facts = after_ann([])
  facts.territories = facts.people[..5].map(owner => {
    since_2025(owner.name, if leavers.has(owner.name) { "03-31" } else { none })
  })

  facts
}

test "one of five who tied fades from a fifth, in a territory or an account" {
  var facts = five_owners(["Ann"])
  if each(false, true) {
    facts.accounts = facts.territories.map(held => Tenure { ..held, scope: "Acme" })
    facts.territories = []
    facts.customers[0].territory = none
  }

  expect paid(facts, "03-31") == "Ann/Bob/Cal/Dev/Eli 90000.00 held for Mia"
  expect paid(facts, "04-01") == "Ann 17800.00, Bob/Cal/Dev/Eli 72200.00 held for Mia"
  expect paid(facts, "05-15") == "Ann 9000.00, Bob/Cal/Dev/Eli 81000.00 held for Mia"
}

test "two of five who tied fade from two fifths, even after one comes back" {
  var facts = five_owners(["Ann", "Bob"])
  expect paid(facts, "04-01") == "Cal/Dev/Eli 54400.00 held for Mia, Ann/Bob 35600.00 held for Mia"
  facts.territories.push(holds("Bob", "04-10"))
  expect paid(facts, "04-10") == "Ann 32000.00, Cal/Dev/Eli/Bob 58000.00 held for Mia"
}

test "three of five who tied fade from the plan's percent, which is less" {
  expect paid(five_owners(["Ann", "Bob", "Cal"]), "04-01")
    == "Dev/Eli 45500.00 held for Mia, Ann/Bob/Cal 44500.00 held for Mia"
}

test "owners who lost on the last day aren't part of the tie, whether they left or stayed" {
  var facts = if each(false, true) { five_owners(["Ann", "Cal"]) } else { five_owners(["Ann"]) }
  facts.meetings = [met("Ann", "03-20"), met("Bob", "03-20")]
  expect paid(facts, "04-01", each(Policy {}, from_full)) == "Ann 44500.00, Bob 45500.00"
}

test "a later leaver's part goes by the smaller share, and each person counts once" {
  var facts = after_ann([since_2025("Bob", "04-15"), since_2025("Cal")])
  expected = "Ann 27407.40, Bob 35709.88, Cal 36882.72"
  expect paid(facts, "04-16", value: 100_000) == expected
  facts.territories.push(facts.territories[each(0, 2)])
  expect paid(facts, "04-16", value: 100_000) == expected
}

test "someone whose next tenure starts the next day isn't among the leavers" {
  var facts = five_owners(["Ann", "Eli"])
  facts.territories.push(holds("Eli", "04-01"))
  expect paid(facts, "04-01") == "Ann 17800.00, Bob/Cal/Dev/Eli 72200.00 held for Mia"
}

test "a fraction's fading share is rounded down just once" {
  // A third of 1.01, rounded first, would fade to 0.32.
  facts = after_ann([since_2025("Bob"), since_2025("Cal")])
  expect paid(facts, "04-01", value: 1.01) == "Ann 0.33, Bob/Cal 0.68 held for Mia"
}

test "a history can run from the calendar's first day to its last" {
  var facts = bob_covers()
  facts.territories[0].first_day = Date { year: 0, month: 1, day: 1 }
  facts.territories[2].last_day = Date { year: 9999, month: 12, day: each(30, 31) }
  expect paid(facts, "05-20") == "Ann 20000.00, Bob 16041.66, Cal 53958.34"
}

test "a chain of 2,000 daily handovers is settled" {
  var facts = after_ann([])
  facts.territories = List.filled_by(2001, at => {
    day = date("04-01").plus_days(at - 2000) else panic("a test's days are near")
    Tenure { person: facts.people[at % 4].name, scope: "West", first_day: day, last_day: day }
  })

  expect paid(facts, "04-01") == "Ann 36486.50, Bob 17635.13, Cal 17837.83, Dev 18040.54"
}
