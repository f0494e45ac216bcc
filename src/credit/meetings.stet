// Says when a recent meeting breaks a tie between equal claims, and finds that meeting.

import time { Date, DayNumber }
import ./history { Company, History }
import ./policy { Policy }
import ./records { Meeting, Name }
import ./rules { has_recent_meeting }

// It takes a recent meeting to win or tie just if there are several equal claimants, and any of
// them had one. This decides it both at a deal's close and on a leaver's last day. A sole
// claimant's meetings aren't looked up.
pub fn needs_meeting(claimants: Size, has_anyone_met: fn() -> Bool) -> Bool {
  claimants > 1 and has_anyone_met()
}

// Returns a person's latest meeting with the buyer or a parent, if it was still recent on `day`.
pub fn recent_meeting(
  person: Name,
  day: DayNumber,
  lineage: [Company],
  history: History,
  policy: Policy,
) -> Meeting? {
  claim (result is not none) == has_recent_meeting(person, day, lineage, history, policy)

  lineage
    .filter_map(company => recent_meeting_with(company, person, day, history, policy))
    .max_by(meeting => meeting.date)
}

// This is asked of every joint owner on every last day, so it copies no meeting.
pub fn met_recently(
  person: Name,
  day: DayNumber,
  lineage: [Company],
  history: History,
  policy: Policy,
) -> Bool {
  claim result == has_recent_meeting(person, day, lineage, history, policy)

  lineage.any(company => recent_meeting_with(company, person, day, history, policy) is not none)
}

fn recent_meeting_with(
  company: Company,
  person: Name,
  day: DayNumber,
  history: History,
  policy: Policy,
) -> read Meeting? {
  meeting = try history.last_meeting(person, company.name, until: Date.from_day_number(day))
  is_recent = day - meeting.date.day_number() <= policy.recent_days
  if is_recent and company.had_buyer(meeting.date) { meeting } else { none }
}
