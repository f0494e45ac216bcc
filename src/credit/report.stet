// The library's main call, which settles every deal in a book and adds up the credit.

import json { Json }
import ./book { Book }
import ./hierarchy { Hierarchy }
import ./policy { Policy }
import ./records { Money, Name }
import ./settlement { Dispute, Settlement, settle_deal }
import ./totals { Credit, Totals, by_person, by_team, own_cents, team_cents }

pub data Total { name: Name, primary: Money, extra: Money }

pub data Report is Json {
  people: List<Total>,      // Everyone's own credit, by name.
  teams: List<Total>,       // Each manager's own credit plus that of everyone under them, by name.
  disputes: List<Dispute>,  // Those that hold any money, with the largest first.
  deals: List<Settlement>,  // In the order in which they closed.
}

// These read the settlements directly, so that the claims don't rely on the lists that `settle`
// adds up.
spec fn awarded(deals: [Settlement], counts: fn(Name) -> Bool) -> Int {
  deals.sum(deal => deal.awards.sum(each => if counts(each.person) {
    each.amount.units
  } else {
    0
  }))
}

spec fn added_on_top(deals: [Settlement], counts: fn(Name) -> Bool) -> Int {
  deals.sum(deal => deal.extras.sum(each => if counts(each.person) {
    each.amount.units
  } else {
    0
  }))
}

pub fn settle(book: Book, policy: Policy) -> Report {
  // Every deal is settled, once.
  claim result.deals.map(settlement => settlement.deal) == book.deals
  claim every person in result.people {
    person.primary.units == awarded(result.deals, name => name == person.name)
      and person.extra.units == added_on_top(result.deals, name => name == person.name)
  }

  // A manager's total counts each amount that's credited to their team, once.
  claim every team in result.teams {
    team.primary.units
        == awarded(result.deals, name => book.reporting_lines.is_within(name, team.name))
      and team.extra.units
        == added_on_top(result.deals, name => book.reporting_lines.is_within(name, team.name))
  }

  // No team is credited with more than was sold.
  claim every team in result.teams {
    team.primary.units <= result.deals.sum(each => each.deal.value.units)
  }

  deals = book.deals.map(deal => settle_deal(book, deal, policy))
  primary = primary_credits(deals)
  extra = extra_credits(deals)

  everyone = book.people.map(person => person.name)
  managers = Set.of(book.people.filter_map(person => person.manager)).keys().sorted()
  lines = book.reporting_lines
  Report {
    people: totals_for(everyone, by_person(primary), by_person(extra)),
    teams: totals_for(managers, by_team(primary, lines), by_team(extra, lines)),
    disputes: short_list(deals),
    deals,
  }
}

fn primary_credits(deals: [Settlement]) -> List<Credit> {
  claim every person: Text {
    own_cents(result, person) == awarded(deals, name => name == person)
  }

  claim every lines: Hierarchy {
    every top: Text {
      team_cents(result, lines, top) == awarded(deals, name => lines.is_within(name, top))
    }
  }

  claim result.sum(credit => credit.amount.units) <= deals.sum(each => each.deal.value.units)
  claim every credit in result { credit.amount >= 0 }

  var credits = List<Credit>()
  for deal in deals {
    credits += deal.awards.map(award => Credit { person: award.person, amount: award.amount })
  }

  credits
}

fn extra_credits(deals: [Settlement]) -> List<Credit> {
  claim every person: Text {
    own_cents(result, person) == added_on_top(deals, name => name == person)
  }

  claim every lines: Hierarchy {
    every top: Text {
      team_cents(result, lines, top) == added_on_top(deals, name => lines.is_within(name, top))
    }
  }

  var credits = List<Credit>()
  for deal in deals {
    credits += deal.extras.map(extra => Credit { person: extra.person, amount: extra.amount })
  }

  credits
}

fn totals_for(names: [Name], primary: Totals, extra: Totals) -> List<Total> {
  names.map(name => Total { name, primary: primary.of(name), extra: extra.of(name) })
}

fn short_list(deals: [Settlement]) -> List<Dispute> {
  var disputes = deals.flat_map(deal => deal.disputes.filter(dispute => dispute.amount > 0))
  disputes.sort_by(dispute => -dispute.amount)
  disputes
}
