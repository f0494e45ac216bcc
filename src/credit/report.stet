// The library's main call, which settles every deal in a book and adds up the credit.

import json { Json }
import ./awards { Dispute }
import ./book { Book }
import ./hierarchy { Hierarchy }
import ./policy { Policy }
import ./records { Money, Name, Person }
import ./rulings { UnappliedRuling }
import ./settlement { Settlement, settle_known_deal }
import ./totals { Credit, Totals, by_person, by_team, own_cents, team_cents }

pub data Total { name: Name, primary: Money, extra: Money }

pub data Report {
  people: List<Total>,      // Everyone's own credit, by name.
  teams: List<Total>,       // Each manager's own credit plus that of everyone under them, by name.
  disputes: List<Dispute>,  // Those that hold any money, with the largest first.
  deals: List<Settlement>,  // In the order in which they closed.

  // Those of every deal, in order of id.
  unapplied_rulings: List<UnappliedRuling> = [],
}

Report is Json { omits_defaults = true }

// These read the settlements directly, so that the claims don't rely on the lists that `settle`
// adds up.
spec fn awarded(deals: [Settlement], counts: fn(Name) -> Bool) -> Int {
  deals.sum(deal => deal.awards.sum(each => if counts(each.person) {
    each.amount.units
  } else {
    0
  }))
}

spec fn added_on_top(deals: [Settlement], counts: fn(Name) -> Bool) -> Int {
  deals.sum(deal => deal.extras.sum(each => if counts(each.person) {
    each.amount.units
  } else {
    0
  }))
}

spec fn is_short_list(listed: [Dispute], deals: [Settlement]) -> Bool {
  is_permutation(listed, deals.flat_map(deal => deal.disputes.filter(each => each.amount != 0)))
    and every at in 1..listed.size { listed[at - 1].amount >= listed[at].amount }
}

pub fn settle(book: Book, policy: Policy, keep_rejected: Bool = true) -> Report {
  // Every deal is settled, once.
  claim result.deals.map(settlement => settlement.deal) == book.deals

  // Each is settled just as it would be alone, so all that's proved of one deal holds here too.
  claim every at, deal in book.deals {
    alone = settle_known_deal(book, deal, policy)
    listed = result.deals[at]
    listed.awards == alone.awards
      and listed.disputes == alone.disputes
      and listed.extras == alone.extras
      and listed.unapplied_rulings == alone.unapplied_rulings
      and if keep_rejected { listed.rejected == alone.rejected } else { listed.rejected.is_empty() }
  }

  // Everyone has one total, and so does the team of everyone who has someone under them.
  claim result.people.map(total => total.name) == book.people.map(person => person.name)
  claim result.teams.all_distinct(team => team.name)
  claim every name: Text {
    result.teams.any(team => team.name == name) == book.people.any(each => each.manager == name)
  }

  claim every person in result.people {
    person.primary.units == awarded(result.deals, name => name == person.name)
      and person.extra.units == added_on_top(result.deals, name => name == person.name)
  }

  // A manager's total counts each amount that's credited to their team, once.
  claim every team in result.teams {
    team.primary.units
        == awarded(result.deals, name => book.reporting_lines.is_within(name, team.name))
      and team.extra.units
        == added_on_top(result.deals, name => book.reporting_lines.is_within(name, team.name))
  }

  // No team is credited with more than was sold.
  claim every team in result.teams {
    team.primary.units <= result.deals.sum(each => each.deal.value.units)
  }

  // The short list has each dispute that holds any money, once, with the largest first.
  claim is_short_list(result.disputes, result.deals)

  // So no cent is missing from the report.
  claim awarded(result.deals, _ => true) + result.disputes.sum(dispute => dispute.amount.units)
    == result.deals.sum(each => each.deal.value.units)

  deals = book.deals.map(deal => {
    settlement = settle_known_deal(book, deal, policy)
    if keep_rejected { settlement } else { settlement.without_rejected() }
  })

  primary = primary_credits(deals)
  extra = extra_credits(deals)

  everyone = book.people.map(person => person.name)
  managers = managers_of(book.people)
  lines = book.reporting_lines
  teams = team_totals(managers, lines, primary, extra)
  prove every team in teams {
    team.primary.units == awarded(deals, name => lines.is_within(name, team.name))
  }

  prove every team in teams {
    team.extra.units == added_on_top(deals, name => lines.is_within(name, team.name))
  }

  Report {
    people: totals_for(everyone, by_person(primary), by_person(extra)),
    teams,
    disputes: short_list(deals),
    unapplied_rulings: deals
      .flat_map(deal => deal.unapplied_rulings)
      .sorted_by(each => each.id[..]),
    deals,
  }
}

fn managers_of(people: [Person]) -> List<Name> {
  claim result.all_distinct(name => name)
  claim every name: Text {
    result.any(each => each == name) == people.any(each => each.manager == name)
  }

  Set.of(people.filter_map(person => person.manager)).keys().sorted()
}

fn primary_credits(deals: [Settlement]) -> List<Credit> {
  claim every person: Text {
    own_cents(result, person) == awarded(deals, name => name == person)
  }

  claim every lines: Hierarchy {
    every top: Text {
      team_cents(result, lines, top) == awarded(deals, name => lines.is_within(name, top))
    }
  }

  claim result.sum(credit => credit.amount.units) <= deals.sum(each => each.deal.value.units)
  claim every credit in result { credit.amount >= 0 }

  var credits = List<Credit>()
  for deal in deals {
    credits += deal.awards.map(award => Credit { person: award.person, amount: award.amount })
  }

  credits
}

fn extra_credits(deals: [Settlement]) -> List<Credit> {
  claim every person: Text {
    own_cents(result, person) == added_on_top(deals, name => name == person)
  }

  claim every lines: Hierarchy {
    every top: Text {
      team_cents(result, lines, top) == added_on_top(deals, name => lines.is_within(name, top))
    }
  }

  var credits = List<Credit>()
  for deal in deals {
    credits += deal.extras.map(extra => Credit { person: extra.person, amount: extra.amount })
  }

  credits
}

fn team_totals(
  managers: [Name],
  lines: Hierarchy,
  primary: [Credit],
  extra: [Credit],
) -> List<Total> {
  proved require every credit in primary { credit.amount >= 0 }
  claim result.map(team => team.name) == managers
  claim every team in result {
    team.primary.units == team_cents(primary, lines, team.name)
      and team.extra.units == team_cents(extra, lines, team.name)
  }

  claim every team in result {
    team.primary.units <= primary.sum(credit => credit.amount.units)
  }

  totals_for(managers, by_team(primary, lines), by_team(extra, lines))
}

fn totals_for(names: [Name], primary: Totals, extra: Totals) -> List<Total> {
  names.map(name => Total { name, primary: primary.of(name), extra: extra.of(name) })
}

fn short_list(deals: [Settlement]) -> List<Dispute> {
  claim is_short_list(result, deals)
  claim awarded(deals, _ => true) + result.sum(dispute => dispute.amount.units)
    == deals.sum(each => each.deal.value.units)

  var disputes = deals.flat_map(deal => deal.disputes.filter(dispute => dispute.amount > 0))
  disputes.sort_by(dispute => -dispute.amount)
  disputes
}
