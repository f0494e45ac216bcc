import ./book { Book }
import ./records { Records }
import ./samples {
  day, introduction, long_ago, meeting, on, one_deal, outline, owned_by, split_on, tenure,
}

// Ann introduced Acme, which is the buyer's parent.
fn judged(registered: Int, meetings: List<Meeting>, acquired: Date? = none) -> Verdicts {
  var sample = Records {
    ..one_deal(),
    introductions: [introduction("ann", "Acme", registered)],
    meetings,
  }

  sample.customers[0].parent_since = acquired
  judge_introductions(Book(sample).history, sample.deals[0], Policy {})
}

test "anyone's meeting in the next 30 days follows an introduction up" {
  met = meeting(each("ann", "bob"), each("Acme", "Acme Labs"), each(-99, -70))
  verdicts = judged(-100, [meeting("cal", "Acme", -69), met])
  expect outline(verdicts) == "ann 0" and verdicts.surviving[0].follow_up == met
}

test "an introduction expires if its only meetings were earlier, that same day or too late" {
  expect outline(judged(-100, [])) == "ann not_followed_up"
  expect outline(judged(-100, [meeting("ann", "Acme", each(-101, -100, -69))]))
    == "ann not_followed_up"
}

test "a meeting elsewhere in the group isn't a follow-up" {
  expect outline(judged(-100, [meeting("ann", each("Group", "Sister"), -90)]))
    == "ann not_followed_up"
}

test "a deal that closes before the deadline needs no meeting" {
  expect outline(judged(each(-1, -30), [])) == "ann 0"
  expect outline(judged(-31, [])) == "ann not_followed_up"
  expect judged(-1, [meeting("ann", "Acme", 1)]).surviving[0].follow_up is none
}

test "an introduction that's registered once the deal has closed earns nothing" {
  expect outline(judged(each(0, 1, 2_000_000), [meeting("ann", "Acme", 2)]))
    == "ann registered_too_late"
}

test "an introduction lasts a year" {
  expect outline(judged(-365, [meeting("bob", "Acme", -360)])) == "ann 0"
  expect outline(judged(-366, [meeting("bob", "Acme", -360)])) == "ann too_old"
}

test "an introduction doesn't cover a company that's bought later" {
  expect outline(judged(-10, [], acquired: day(-10))) == "ann 0"
  expect outline(judged(-10, [], acquired: day(-9))) == "ann before_acquisition"
}

// Ann registers the buyer ten days before the close, and nobody meets it.
fn beside(other: Introduction, acquired: Date? = none) -> Text {
  var sample = Records {
    ..one_deal(),
    introductions: [introduction("ann", "Acme Labs", -10), other],
  }

  sample.customers[0].parent_since = acquired
  outline(judge_introductions(Book(sample).history, sample.deals[0], Policy {}))
}

test "an introduction repeats the same person's to the buyer or a parent, however long before" {
  expect beside(introduction("ann", each("Acme", "Group"), -700_000))
    == "ann repeat_without_meeting, ann not_followed_up"
  expect beside(introduction("ann", each("Acme Labs", "Group"), each(-11, -9)))
    == "ann 0, ann repeat_without_meeting"
}

test "it doesn't repeat someone else's, a sister company's or one from the same day" {
  expect beside(introduction("bob", "Acme Labs", -50)) == "ann 0, bob not_followed_up"
  expect beside(introduction("ann", "Sister", -50)) == "ann 0"
  expect beside(introduction("ann", each("Acme Labs", "Acme"), -10)) == "ann 0, ann 0"
}

test "it doesn't repeat one to a parent that hadn't yet bought the buyer" {
  earlier = introduction("ann", "Group", -50)
  expect beside(earlier, acquired: day(-49)) == "ann 0, ann before_acquisition"
  expect beside(earlier, acquired: day(-50)) == "ann repeat_without_meeting, ann not_followed_up"
}

// Ann alone owns the territory, so she gets whatever no introducer does.
fn with_introductions(introductions: List<Introduction>) -> Records {
  Records { ..owned_by([tenure("ann", "west", long_ago)]), introductions }
}

fn every_30_days() -> Records {
  with_introductions([
    introduction("eli", "Acme", on("01-01")),
    introduction("eli", "Acme", on("01-31")),
    introduction("eli", "Acme", on("03-02")),
  ])
}

test "registering again doesn't keep an introduction from expiring" {
  expect split_on(every_30_days(), "01-20") == "ann 64285.71, eli 25714.29"
  expect split_on(every_30_days(), "03-20") == "ann 90000.00"
}

test "a repeat earns its share only if it's followed up by the day of the close" {
  expect split_on(
    Records { ..every_30_days(), meetings: [meeting("ann", "Acme", on("03-20"))] },
    "03-20",
  ) == "ann 64285.71, eli 25714.29"
  expect split_on(
    Records { ..every_30_days(), meetings: [meeting("ann", "Acme", on("03-21"))] },
    "03-20",
  ) == "ann 90000.00"
}

test "a repeat's follow-up has to come by its own deadline" {
  expect split_on(
    Records { ..every_30_days(), meetings: [meeting("ann", "Acme", on("04-01"))] },
    "05-01",
  ) == "ann 64285.71, eli 25714.29"
  expect split_on(
    Records { ..every_30_days(), meetings: [meeting("ann", "Acme", on("04-02"))] },
    "05-01",
  ) == "ann 90000.00"
}

test "registering the buyer after its parent is a repeat, but someone else's first isn't" {
  facts = with_introductions([
    introduction("eli", "Group", on("01-01")),
    introduction("eli", "Acme", on("03-02")),
    introduction("dev", "Acme", on("03-05")),
  ])
  expect split_on(facts, "03-20") == "ann 64285.71, dev 25714.29"
}
