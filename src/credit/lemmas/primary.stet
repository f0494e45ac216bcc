part of primary

proof fn the_portions_settle(case: Case, portions: [Portion], primary: Primary) {
  require is_made_of(primary, portions)
  require every portion in portions {
    if portion.seat.role == case.role {
      case.are_the_unbeaten(portion.seat.contenders, portion.seat.days_gone)
    }
  }

  require every person: Text {
    every days_gone: Size {
      if case.is_unbeaten(person, days_gone) {
        any portion in portions {
          portion.seat.role == case.role and portion.seat.days_gone == days_gone
        }
      }
    }
  }

  claim settles(case, primary.awards, primary.disputes)
}
