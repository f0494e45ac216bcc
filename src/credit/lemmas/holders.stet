part of holders

pub proof fn one_more_account(level: Int, lineage: [Company], history: History) {
  require 0 <= level < lineage.size

  spec company = lineage[level]
  spec tenures = history.account_tenures(company.name)
  claim every day: Int {
    had_manager(day, lineage[..level + 1], history)
      == (had_manager(day, lineage[..level], history) or is_covered(day, tenures))
  }

  claim every person: Text {
    every day: Int {
      had_role(:account_manager, person, day, lineage[..level + 1], history)
        == (had_role(:account_manager, person, day, lineage[..level], history)
          or (served(person, day, company, tenures)
            and not had_manager(day, lineage[..level], history)))
    }
  }
}
