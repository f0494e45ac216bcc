import ./book { Book }
import ./records { Introduction, Meeting, Records, Tenure }
import ./samples { day, introduction, meeting, one_deal, tenure }

// Gives a line such as "ann 10, bob/cal 0, mia faded", with the seats first.
fn outcome(sample: Records, role: Role) -> Text {
  held = hold_contest(Book(sample).history, sample.deals[0], role, Policy {})
  seats = held.seats()
  seated =
    seats.map(seat => "{seat.contenders.map(e => e.basis.person()).join("/")} {seat.days_gone}")
  (seated + held.rejected.map(each => "{each.basis.person()} {each.reason.name}")).join(", ")
}

fn managers(accounts: List<Tenure>, meetings: List<Meeting> = []) -> Text {
  outcome(Records { ..one_deal(), accounts, meetings }, :account_manager)
}

fn introducers(registered: List<Introduction>) -> Text {
  outcome(Records { ..one_deal(), introductions: registered }, :introducer)
}

fn overlapping() -> List<Tenure> {
  [tenure("ann", "Acme", -300), tenure("bob", "Acme", -200), tenure("cal", "Acme", -100)]
}

test "of overlapping owners, the only one who met the customer recently wins" {
  expect managers(overlapping(), [meeting("bob", each("Acme Labs", "Group"), each(-90, 0))])
    == "bob 0, ann no_recent_meeting, cal no_recent_meeting"
}

test "a meeting that's stale, after the close or with another company breaks no tie" {
  expect managers(overlapping(), [meeting("bob", "Acme", each(-91, 1))]) == "ann/bob/cal 0"
  expect managers(overlapping(), [meeting("bob", "Sister", -5)]) == "ann/bob/cal 0"

  var sample = Records {
    ..one_deal(),
    accounts: overlapping(),
    meetings: [meeting("bob", "Group", -5)],
  }

  sample.customers[1].parent_since = day(-4)
  expect outcome(sample, :account_manager) == "ann/bob/cal 0"
}

test "two who both met the customer stay tied, however many meetings each had" {
  meetings = [meeting("ann", "Acme", -80), meeting("bob", "Acme", -2), meeting("bob", "Acme", -1)]
  expect managers(overlapping(), meetings) == "ann/bob 0, cal no_recent_meeting"
}

test "departed owners are seated in the order they left, and tie if they left together" {
  history = [
    tenure("ann", "Acme", -300, -60),
    tenure("bob", "Acme", -59, -10),
    tenure("cal", "Acme", -30, -10),
    tenure("mia", "Acme", -9),
  ]
  expect managers(history) == "ann 60, bob/cal 10, mia 0"
}

test "a leaver who had lost on their last day is rejected, whether the winner stayed or left" {
  bobs = tenure("bob", "Acme", -300, -10)
  meetings = [meeting("ann", "Group", each(-100, -10)), meeting("bob", "Acme", each(-101, -9))]
  expect managers([tenure("ann", "Acme", -10), bobs], meetings) == "ann 0, bob lost_on_last_day"
  expect managers([tenure("ann", "Acme", -10, -10), bobs], meetings)
    == "ann 10, bob lost_on_last_day"
}

test "a leaver isn't compared with anyone who didn't have the buyer on their last day" {
  bobs = tenure("bob", "Acme", -300, -10)
  anns = each(tenure("ann", "Acme", -9), tenure("ann", "Group", -300))
  expect managers([anns, bobs], [meeting("ann", "Acme", -20)]) == "bob 10, ann 0"
}

test "a parent's managers are compared on the day before the buyer got its own" {
  accounts = overlapping() + [tenure("mia", "Acme Labs", -9)]
  expect managers(accounts, [meeting("ann", "Acme", -100), meeting("bob", "Acme", -9)])
    == "ann 10, mia 0, bob lost_on_last_day, cal lost_on_last_day"
}

test "a leaver's evidence has the meeting that counted on their last day, if they needed one" {
  rival: Name = each("ann", "bob")
  sample = Records {
    ..one_deal(),
    accounts: [tenure("ann", "Acme", -300, -10), tenure(rival, "Acme", -200, -10)],
    meetings: [meeting("ann", "Acme", -95), meeting("ann", "Acme", -5)],
  }

  held = hold_contest(Book(sample).history, sample.deals[0], :account_manager, Policy {})
  expected: Meeting? = if rival == "ann" { none } else { sample.meetings[0] }
  expect held.departed[0].contenders.map(evidence => evidence.recent_meeting) == [expected]
}

test "nobody competes with themselves, or fades while they're still the owner" {
  expect managers([tenure("ann", "Acme", -300, each(-10, 5)), tenure("ann", "Acme", -9)])
    == "ann 0, ann already_claiming"
}

test "the earliest introduction that hasn't expired wins" {
  bobs = introduction("bob", "Acme Labs", -10)
  expect introducers([bobs, introduction("cal", "Group", -11)]) == "cal 0, bob earlier_introduction"
  expect introducers([bobs, introduction("cal", "Group", -40)]) == "bob 0, cal not_followed_up"
  expect introducers([bobs, introduction("cal", "Group", -10)]) == "bob/cal 0"
}
