part of ownership

proof fn one_more_account(level: Int, lineage: [Company], history: History) {
  require 0 <= level < lineage.size

  spec company = lineage[level]
  spec tenures = history.account_tenures(company.name)
  claim every day: Int {
    had_manager(day, lineage[..level + 1], history)
      == (had_manager(day, lineage[..level], history) or is_covered(day, tenures))
  }

  claim every person: Text {
    every day: Int {
      had_role(:account_manager, person, day, lineage[..level + 1], history)
        == (had_role(:account_manager, person, day, lineage[..level], history)
          or (served(person, day, company, tenures)
            and not had_manager(day, lineage[..level], history)))
    }
  }
}

proof fn stints_show_who_left(
  person: Text,
  last_day: Int,
  day: DayNumber,
  stints: [Stint],
  role: Role,
  lineage: [Company],
  history: History,
) {
  require are_the_stints(stints, role, lineage, history) and last_day < day
  claim stayed_away(person, last_day, day, stints)
    == has_left(role, person, last_day, day, lineage, history)

  prove every stint in stints {
    if stint.person == person and stint.last_day > last_day and stint.first_day <= day {
      had_role(role, person, max(stint.first_day, last_day + 1), lineage, history)
    }
  }
}
