// Settles a deal of 90,000.00 after several handovers. Days are written as "04-15", in 2026.

import time { Date }
import ./policy { Policy }
import ./records { Customer, Meeting, Name, Records, Tenure }
import ./samples { day, long_ago, meeting, on, owned_by, split_on, tenure }

const from_full = Policy { departing_percent: 100 }

// Ann owns the buyer's territory until March 31, and then these people do.
fn after_ann(successors: List<Tenure>) -> Records {
  owned_by([tenure("ann", "west", long_ago, on("03-31"))] + successors)
}

fn bob_covers() -> Records {
  after_ann([tenure("bob", "west", on("04-01"), on("04-15")), tenure("cal", "west", on("04-16"))])
}

test "a second leaver's share fades from what was theirs on their last day" {
  expect split_on(bob_covers(), "04-15", from_full) == "ann 75000.00, bob 15000.00"
  expect split_on(bob_covers(), "04-16", from_full) == "ann 74000.00, bob 14833.33, cal 1166.67"
  expect split_on(bob_covers(), "05-20", from_full) == "ann 40000.00, bob 9166.66, cal 40833.34"
  expect split_on(bob_covers(), "05-20") == "ann 20000.00, bob 16041.66, cal 53958.34"
}

test "an earlier leaver still counts against it after fading out" {
  expect split_on(bob_covers(), "06-28", from_full) == "ann 1000.00, bob 2666.66, cal 86333.34"
  expect split_on(bob_covers(), "06-29", from_full) == "bob 2500.00, cal 87500.00"
  expect split_on(bob_covers(), "07-14", from_full) == "cal 90000.00"
}

test "an earlier leaver still counts against it after coming back" {
  facts = after_ann([
    tenure("bob", "west", on("04-01"), on("04-15")),
    tenure("cal", "west", on("04-16"), on("04-30")),
    tenure("ann", "west", on("05-01")),
  ])
  expect split_on(facts, "04-30") == "ann 30000.00, bob 21875.00, cal 38125.00"
  expect split_on(facts, "05-01") == "ann 49565.98, bob 21583.33, cal 18850.69"
}

test "each earlier leaver's share is worked out by the same rule" {
  facts = after_ann([
    tenure("bob", "west", on("04-01"), on("04-03")),
    tenure("cal", "west", on("04-04"), on("04-06")),
    tenure("dev", "west", on("04-07")),
  ])
  expect split_on(facts, "04-07") == "ann 41500.00, bob 22216.66, cal 12620.69, dev 13662.65"
  expect split_on(facts, "05-01") == "ann 29500.00, bob 16016.66, cal 9217.36, dev 35265.98"
}

test "a parent's account manager who filled a gap fades like any other leaver" {
  facts = Records {
    people: owned_by([]).people,
    customers: [Customer { name: "Acme", parent: "Group" }, Customer { name: "Group" }],
    accounts: [
      tenure("ann", "Acme", long_ago, on("03-31")),
      tenure("bob", "Group", long_ago),
      tenure("cal", "Acme", on("04-16")),
    ],
  }

  expect split_on(facts, "05-20", from_full) == "ann 40000.00, bob 9166.66, cal 40833.34"
}

test "those who left on the same day have one share between them" {
  var facts = bob_covers()
  facts.territories.push(tenure("dev", "west", on("04-01"), on("04-15")))
  expect split_on(facts, "05-20", from_full)
    == "ann 40000.00, cal 40833.34, bob/dev 9166.66 held for mia"
}

test "an earlier leaver who had faded out by the last day takes nothing from it" {
  facts =
    after_ann([tenure("bob", "west", on("04-01"), on("06-29")), tenure("cal", "west", on("06-30"))])
  expect split_on(facts, "06-30") == "bob 44500.00, cal 45500.00"
}

test "an earlier leaver who had come back by the last day takes nothing from it" {
  facts =
    after_ann([tenure("bob", "west", on("04-01"), on("04-15")), tenure("ann", "west", on("04-15"))])
  expect split_on(facts, "04-16") == "ann 45500.00, bob 44500.00"
}

test "a share between two counts against a later leaver until both have come back" {
  var facts = after_ann([
    tenure("dev", "west", long_ago, on("03-31")),
    tenure("bob", "west", on("04-01"), on("04-15")),
    tenure("ann", "west", on("04-10")),
  ])

  expect split_on(facts, "04-16", from_full) == "ann 8583.34, bob 7416.66, dev 74000.00"
  facts.territories.push(tenure("dev", "west", on("04-15")))
  expect split_on(facts, "04-16", from_full) == "bob 29666.66, ann/dev 60333.34 held for mia"
}

test "meetings by their last day decide who gets a share between two, and it only shrinks" {
  var facts = bob_covers()
  facts.territories.push(tenure("dev", "west", on("04-01"), on("04-15")))
  facts.meetings = [meeting("dev", "Acme", on("04-10")), meeting("bob", "Acme", on("05-01"))]
  expect split_on(facts, "04-16", from_full) == "ann 74000.00, cal 1166.67, dev 14833.33"
  expect split_on(facts, "05-20", from_full) == "ann 40000.00, cal 40833.34, dev 9166.66"
}

// Ann and Bob own the territory together, until Bob leaves on March 31.
fn bob_leaves_ann(meetings: List<Meeting>) -> Records {
  Records {
    ..owned_by([]),
    territories: [tenure("ann", "west", long_ago), tenure("bob", "west", long_ago, on("03-31"))],
    meetings,
  }
}

test "a joint owner who would have lost on their last day gains nothing by leaving" {
  var facts = bob_leaves_ann([
    each(meeting("ann", "Acme", on("03-20")), meeting("ann", "Acme", on("12-31", year: 2025))),
  ])
  expect split_on(facts, "03-31") == "ann 90000.00"
  expect split_on(facts, "04-01") == "ann 90000.00"

  facts.meetings.push(meeting("bob", "Acme", on("04-01")))
  expect split_on(facts, "03-31") == "ann 90000.00"
  expect split_on(facts, "04-01") == "ann 90000.00"
}

test "a joint owner who would have won or tied on their last day has a fading share" {
  facts = bob_leaves_ann([
    each(meeting("bob", "Acme", on("03-20")), meeting("ann", "Acme", on("12-30", year: 2025))),
  ])
  expect split_on(facts, "04-01") == "ann 45500.00, bob 44500.00"
}

// Ann and Bob both leave on March 31, and Cal takes over.
fn both_leave(meetings: List<Meeting>) -> Records {
  Records {
    ..after_ann([tenure("bob", "west", long_ago, on("03-31")), tenure("cal", "west", on("04-01"))]),
    meetings,
  }
}

test "of two who left together, the one who won on their last day keeps the share" {
  facts = both_leave([meeting("ann", "Acme", on("01-02")), meeting("bob", "Acme", on("04-05"))])
  expect split_on(facts, "04-01") == "ann 44500.00, cal 45500.00"
  expect split_on(facts, "04-06") == "ann 42000.00, cal 48000.00"
}

test "two who tied on their last day aren't separated by a later meeting, or one going stale" {
  held = "cal 48000.00, ann/bob 42000.00 held for mia"
  expect split_on(both_leave([meeting("bob", "Acme", on("04-05"))]), "04-06") == held
  expect split_on(
    both_leave([meeting("ann", "Acme", on("01-02")), meeting("bob", "Acme", on("03-31"))]),
    "04-06",
  ) == held
}

test "someone who lost on their last day gets nothing when the winner comes back" {
  var facts = both_leave([meeting("ann", "Acme", on("01-02")), meeting("bob", "Acme", on("04-05"))])
  facts.territories[2].last_day = day(on("04-15"))
  facts.territories.push(tenure("ann", "west", on("04-16")))
  expect split_on(facts, "04-16") == "ann 64041.67, cal 25958.33"
}

test "someone who lost on their last day takes nothing from a later leaver's part" {
  managers = [
    tenure("ann", "west", long_ago, on("04-15")),
    tenure("bob", "west", long_ago, on("03-31")),
    tenure("cal", "west", on("04-16")),
  ]
  facts = Records {
    people: owned_by([]).people,
    customers: [Customer { name: "Acme" }],
    accounts: managers.map(held => Tenure { ..held, scope: "Acme" }),
    meetings: [meeting("ann", "Acme", on("03-20"))],
  }

  expect split_on(facts, "04-16") == "ann 44500.00, cal 45500.00"
}

test "losing on the latest departure doesn't revive an older share" {
  var facts =
    after_ann([tenure("bob", "west", on("04-01")), tenure("ann", "west", on("04-10"), on("04-15"))])
  facts.meetings = [meeting("bob", "Acme", on("04-05"))]
  expect split_on(facts, "04-09") == "ann 40500.00, bob 49500.00"
  expect split_on(facts, each("04-15", "04-16")) == "bob 90000.00"
}

// Five people own the territory together, until these of them leave on March 31.
fn five_owners(leavers: [Name]) -> Records {
  var facts = owned_by([])
  facts.territories = facts.people[..5].map(owner => {
    tenure(owner.name, "west", long_ago, if leavers.has(owner.name) { on("03-31") } else { none })
  })

  facts
}

test "one of five who tied fades from a fifth, in a territory or an account" {
  var facts = five_owners(["ann"])
  if each(false, true) {
    facts.accounts = facts.territories.map(held => Tenure { ..held, scope: "Acme" })
    facts.territories = []
    facts.customers[0].territory = none
  }

  expect split_on(facts, "03-31") == "ann/bob/cal/dev/eli 90000.00 held for mia"
  expect split_on(facts, "04-01") == "ann 17800.00, bob/cal/dev/eli 72200.00 held for mia"
  expect split_on(facts, "05-15") == "ann 9000.00, bob/cal/dev/eli 81000.00 held for mia"
}

test "two of five who tied fade from two fifths, even after one comes back" {
  var facts = five_owners(["ann", "bob"])
  expect split_on(facts, "04-01")
    == "cal/dev/eli 54400.00 held for mia, ann/bob 35600.00 held for mia"
  facts.territories.push(tenure("bob", "west", on("04-10")))
  expect split_on(facts, "04-10") == "ann 32000.00, cal/dev/eli/bob 58000.00 held for mia"
}

test "three of five who tied fade from the plan's percent, which is less" {
  expect split_on(five_owners(["ann", "bob", "cal"]), "04-01")
    == "dev/eli 45500.00 held for mia, ann/bob/cal 44500.00 held for mia"
}

test "owners who lost on the last day aren't part of the tie, whether they left or stayed" {
  var facts = if each(false, true) { five_owners(["ann", "cal"]) } else { five_owners(["ann"]) }
  facts.meetings = [meeting("ann", "Acme", on("03-20")), meeting("bob", "Acme", on("03-20"))]
  expect split_on(facts, "04-01", each(Policy {}, from_full)) == "ann 44500.00, bob 45500.00"
}

test "a later leaver's part goes by the smaller share, and each person counts once" {
  var facts =
    after_ann([tenure("bob", "west", long_ago, on("04-15")), tenure("cal", "west", long_ago)])
  expected = "ann 27407.40, bob 35709.88, cal 36882.72"
  expect split_on(facts, "04-16", value: 100_000) == expected
  facts.territories.push(facts.territories[each(0, 2)])
  expect split_on(facts, "04-16", value: 100_000) == expected
}

test "someone whose next tenure starts the next day isn't among the leavers" {
  var facts = five_owners(["ann", "eli"])
  facts.territories.push(tenure("eli", "west", on("04-01")))
  expect split_on(facts, "04-01") == "ann 17800.00, bob/cal/dev/eli 72200.00 held for mia"
}

test "a fraction's fading share is rounded down just once" {
  // A third of 1.01, rounded first, would fade to 0.32.
  facts = after_ann([tenure("bob", "west", long_ago), tenure("cal", "west", long_ago)])
  expect split_on(facts, "04-01", value: 1.01) == "ann 0.33, bob/cal 0.68 held for mia"
}

test "a history can run from the calendar's first day to its last" {
  var facts = bob_covers()
  facts.territories[0].first_day = Date { year: 0, month: 1, day: 1 }
  facts.territories[2].last_day = Date { year: 9999, month: 12, day: each(30, 31) }
  expect split_on(facts, "05-20") == "ann 20000.00, bob 16041.66, cal 53958.34"
}

test "a chain of 2,000 daily handovers is settled" {
  var facts = owned_by([])
  facts.territories = List.filled_by(2001, at => {
    only_day = on("04-01") + at - 2000
    tenure(facts.people[at % 4].name, "west", only_day, only_day)
  })

  expect split_on(facts, "04-01") == "ann 36486.50, bob 17635.13, cal 17837.83, dev 18040.54"
}
