// Works out specialists' extra credit.

import ./records { DealValue, Money, Name, Percent, Specialist, hundred_percent }

// A specialist's credit, which is on top of the deal's value.
pub data Extra { person: Name, percent: Percent, amount: Money }

// Each specialist gets their percentage of the value, to the nearest cent. Half a cent goes up.
pub spec fn are_the_extras(extras: [Extra], specialists: [Specialist], value: DealValue) -> Bool {
  opaque
  extras.size == specialists.size and every at, extra in extras {
    extra.person == specialists[at].person
      and extra.percent == specialists[at].percent
      and -5_000 < extra.amount.units * 10_000 - value.units * extra.percent.units <= 5_000
  }
}

pub fn extras_for(specialists: [Specialist], value: DealValue) -> List<Extra> {
  claim are_the_extras(result, specialists, value)

  specialists.map(specialist => extra_for(specialist, value))
}

fn extra_for(specialist: Specialist, value: DealValue) -> Extra {
  amount = value.mul_div(specialist.percent.units, hundred_percent.units, :half_up) else never
  Extra { person: specialist.person, percent: specialist.percent, amount }
}
