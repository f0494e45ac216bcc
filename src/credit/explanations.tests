// Checks the evidence and the reasons that are given in generated worlds, against model.tests.

import random
import time { days_between }
import ./claims { Basis, Evidence, Reason, Rejection }
import ./model { World, holders_of }
import ./policy { Role }
import ./records { Introduction, Name, Tenure }
import ./samples { day }
import ./settlement { Settlement }
import ./worlds { any_world }

test "the evidence that's given is in the records, and supports its claim" (seed: u64) {
  var rng = random.new(seed)
  for _ in 0..10 {
    world = any_world(edit rng)
    outcome = world.settled().deals[0]
    for award in outcome.awards {
      (some(role), some(evidence)) = (award.role, award.evidence) else panic("there's no ruling")
      world.check_evidence(role, evidence)
    }

    for dispute in outcome.disputes {
      role = dispute.role else continue
      expect dispute.deal == outcome.deal.id
      for claimant in dispute.claimants { world.check_evidence(role, claimant) }
    }
  }
}

fn World.check_evidence(self, role: Role, evidence: Evidence) {
  last_day = -evidence.days_gone
  match evidence.basis {
    :territory(held) => {
      expect role == :territory_owner and @facts.territories.has(held)
      expect holders_of([held], held.scope, day(last_day)) == [held.person]
      expect @facts.customers.any(
        each => @family(last_day).has(each.name) and each.territory == held.scope
      )
    }
    :account(held) => {
      expect role == :account_manager and @facts.accounts.has(held)
      expect holders_of([held], held.scope, day(last_day)) == [held.person]
      expect @family(last_day).has(held.scope)
    }
    :introduction(introduced) => {
      offset = days_between(day(0), introduced.registered)
      deadline = offset + @plan.follow_up_days
      expect role == :introducer
        and @facts.introductions.has(introduced)
        and @stands(introduced, offset)
      if evidence.follow_up is some(met) {
        expect @facts.meetings.has(met) and @family(offset).has(met.customer)
        expect day(offset) < met.date <= day(min(deadline, 0))
      } else {
        expect deadline >= 0
      }
    }
  }

  if evidence.recent_meeting is some(met) {
    expect @facts.meetings.has(met) and met.person == evidence.basis.person()
    expect day(last_day - @plan.recent_days) <= met.date <= day(last_day)
    expect @family(last_day).has(met.customer)
  }
}

test "a claim is rejected for a reason that's true" (seed: u64) {
  var rng = random.new(seed)
  for _ in 0..10 {
    world = any_world(edit rng)
    outcome = world.settled().deals[0]
    for lost in outcome.rejected { expect world.is_true(lost, outcome) }
  }
}

fn World.is_true(self, lost: Rejection, outcome: Settlement) -> Bool {
  person = lost.basis.person()
  rivals = finalists(outcome).filter(basis => role_of(basis) == role_of(lost.basis))
  match (lost.reason, lost.basis) {
    (:already_claiming, _) => rivals.any(rival => rival.person() == person)
    (:no_recent_meeting, _) => {
      role = role_of(lost.basis)
      is_current = role == :introducer or @holders(role, 0).has(person)
      is_current
        and not @met_recently(person)
        and rivals.any(rival => @met_recently(rival.person()))
    }
    (:lost_on_last_day, basis) => {
      last_day = @last_day_in(role_of(basis), person) else return false
      last_day < 0 and not @winners(@holders(role_of(basis), last_day), last_day).has(person)
    }
    (:earlier_introduction, :introduction(own)) => {
      rivals.any(rival => rival.registered() is some(theirs) and theirs < own.registered)
    }
    (reason, :introduction(own)) => @is_true_of_introduction(reason, own)
    (reason, :territory(held)) | (reason, :account(held)) => @is_true_of_tenure(reason, held)
  }
}

fn World.last_day_in(self, role: Role, person: Name) -> Int? {
  for gone in 0..Int(@plan.fade_days) {
    if @holders(role, -gone).has(person) { return -gone }
  }

  none
}

// Gives the claims that won, tied, or lost only for want of a recent meeting.
fn finalists(outcome: Settlement) -> List<Basis> {
  outcome.awards.filter_map(award => award.evidence?.basis)
    + outcome.disputes.flat_map(dispute => dispute.claimants.map(claimant => claimant.basis))
    + outcome.rejected
      .filter(lost => lost.reason is :no_recent_meeting | :lost_on_last_day)
      .map(lost => lost.basis)
}

table role_of(basis: Basis) -> Role {
  :territory(_)    => :territory_owner
  :account(_)      => :account_manager
  :introduction(_) => :introducer
}

fn World.is_true_of_introduction(self, reason: Reason, introduced: Introduction) -> Bool {
  offset = days_between(day(0), introduced.registered)
  was_in_family = @family(offset).has(introduced.customer)
  lacks_meeting = was_in_family and offset < 0 and not @stands(introduced, offset)
  match reason {
    :before_acquisition => not was_in_family
    :registered_too_late => offset >= 0
    :not_followed_up => lacks_meeting and not @is_repeat(introduced)
    :repeat_without_meeting => lacks_meeting and @is_repeat(introduced)
    :too_old => -offset > @plan.introduction_days
    else => false
  }
}

fn World.is_true_of_tenure(self, reason: Reason, held: Tenure) -> Bool {
  last = min(0, days_between(day(0), held.last_day else day(0)))
  family = @family(last)
  match reason {
    :started_after_close => held.first_day > day(0)
    :faded => last < 0 and -last >= @plan.fade_days
    :before_acquisition => {
      members = @facts.customers.filter(each => family.has(each.name))
      members.all(each => each.name != held.scope and each.territory != held.scope)
    }
    :closer_account => {
      level = family.find(held.scope) else return false
      family[..level].any(name => not holders_of(@facts.accounts, name, day(last)).is_empty())
    }
    else => false
  }
}
