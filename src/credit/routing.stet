// Decides who a dispute goes to: a manager, that manager's deputy, or sales operations.

import ./awards { Dispute }
import ./book { Book }
import ./claims { Evidence }
import ./hierarchy { Hierarchy }
import ./records { Name, Person }

spec fn can_judge(manager: Str, dispute: Dispute, reporting_lines: Hierarchy) -> Bool {
  not dispute.claimants.is_empty() and every claimant in dispute.claimants {
    claimant.basis.person() != manager
      and reporting_lines.is_within(claimant.basis.person(), manager)
  }
}

// If anyone is above every claimant, the nearest such manager decides. Otherwise none is named.
// No claimant stands in for the manager.
pub spec fn has_impartial_judge(dispute: Dispute, reporting_lines: Hierarchy) -> Bool {
  opaque
  if dispute.manager is some(named) and not can_judge(named, dispute, reporting_lines) {
    return false
  }

  if dispute.claimants.any(claimant => claimant.basis.person() == dispute.deputy) { return false }

  every other: Text {
    if can_judge(other, dispute, reporting_lines) {
      dispute.manager is some(manager) and reporting_lines.is_within(manager, other)
    }
  }
}

// Returns the nearest manager above all who tie, or none if it's left to sales operations.
pub fn manager_for(claimants: [Evidence], reporting_lines: Hierarchy) -> Text? {
  reporting_lines.lowest_above(claimants.map(claimant => claimant.basis.person()))
}

// Says that a dispute has a deputy just if its manager names one who isn't a claimant.
pub spec fn has_its_deputy(dispute: Dispute, people: [Person]) -> Bool {
  opaque
  every name: Text {
    is_named = people.any(person => person.name == dispute.manager and person.deputy == name)
    (dispute.deputy == name)
      == (is_named and dispute.claimants.all(claimant => claimant.basis.person() != name))
  }
}

// Nobody decides their own tie, so one that the deputy is in stays with the manager.
pub fn deputy_for(dispute: Dispute, book: Book) -> Name? {
  claim has_its_deputy(Dispute { ..dispute, deputy: result }, book.people)

  deputy = try book.deputy(try dispute.manager)
  if dispute.claimants.any(claimant => claimant.basis.person() == deputy) { none } else { deputy }
}
