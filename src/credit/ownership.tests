import ./book { Book }
import ./records { Records }
import ./samples { day, one_deal, outline, tenure }

fn in_west(history: List<Tenure>) -> Records {
  var sample = Records { ..one_deal(), territories: history }
  sample.customers[2].territory = "west"
  sample
}

fn owners(sample: Records, plan: Policy = Policy {}) -> Text {
  outline(judge_territory(Book(sample).history, sample.deals[0], plan))
}

fn managers(accounts: List<Tenure>, acquired: Date? = none) -> Text {
  var sample = Records { ..one_deal(), accounts }
  sample.customers[0].parent_since = acquired
  outline(judge_accounts(Book(sample).history, sample.deals[0], Policy {}))
}

test "a tenure includes its first and last days" {
  expect owners(in_west([tenure("ann", "west", 0, 0)])) == "ann 0"
  expect owners(in_west([tenure("ann", "west", -9, 2_000_000)])) == "ann 0"
  expect owners(in_west([tenure("ann", "west", 1)])) == "ann started_after_close"
}

test "a departing owner's claim survives until it has faded" {
  expect owners(in_west([tenure("ann", "west", -400, -89)])) == "ann 89"
  expect owners(in_west([tenure("ann", "west", -400, -90)])) == "ann faded"
}

test "a plan with no fading still credits the current owner" {
  handover = in_west([tenure("ann", "west", -9, -1), tenure("bob", "west", 0)])
  expect owners(handover, Policy { fade_days: 0 }) == "bob 0, ann faded"
}

test "a buyer's own territory comes before its parent's" {
  var sample = in_west([tenure("ann", "west", -9), tenure("bob", "east", -9)])
  sample.customers[0].territory = "east"
  expect owners(sample) == "bob 0"
}

test "the closest account that has a manager wins, and a sister company's has no claim" {
  expect managers([tenure("ann", "Group", -500), tenure("bob", "Sister", -9)]) == "ann 0"
  expect managers([tenure("ann", "Group", each(-500, -9)), tenure("bob", "Acme", -200)])
    == "bob 0, ann closer_account"
}

test "a parent's manager departs when the buyer gets its own, and returns when that one leaves" {
  group = tenure("ann", "Group", -500)
  expect managers([group, tenure("bob", "Acme Labs", -9)]) == "bob 0, ann 10"
  expect managers([group, tenure("bob", "Acme Labs", -9, -3)]) == "bob 3, ann 0"
  expect managers([group, tenure("bob", "Acme Labs", -9), tenure("cal", "Acme", -19, -10)])
    == "bob 0, cal 10, ann 20"
}

test "someone who never had the buyer gets no fading share" {
  left = tenure("ann", "Group", -50, -5)
  expect managers([left, tenure("bob", "Acme", -50)]) == "bob 0, ann closer_account"
  expect managers([left], acquired: day(-4)) == "ann before_acquisition"
  expect managers([left], acquired: day(-5)) == "ann 5"
}
