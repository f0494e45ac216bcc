// Settles competing claims to sales credit. Make a `Book` from `Records`, and pass it to `settle`.
//
// This is all that the library's callers see, including the command. The code is in src/credit.

pub module

import ./src/credit/awards
import ./src/credit/book as books
import ./src/credit/claims
import ./src/credit/extras
import ./src/credit/policy as policies
import ./src/credit/records
import ./src/credit/report
import ./src/credit/rulings
import ./src/credit/settlement
import ./src/credit/validation

// Settles every deal in a book, and adds up the credit. Each deal rejects most of its customer's
// history, so to save memory, leave the rejected claims out unless you need them.
pub fn settle(book: Book, policy: Policy, keep_rejected: Bool = true) -> Report {
  claim result == report.settle(book, policy, keep_rejected)

  report.settle(book, policy, keep_rejected)
}

// Settles one deal. It needn't be one of the book's, but its customer has to be. It gets the book's
// specialists and rulings for its id.
pub fn settle_deal(book: Book, deal: Deal, policy: Policy) -> Settlement fails UnknownCustomer {
  claim same as settlement.settle_deal

  settlement.settle_deal(book, deal, policy)
}

// What sales operations supplies.
pub type Records = records.Records
pub type Person = records.Person
pub type Customer = records.Customer
pub type Tenure = records.Tenure
pub type Introduction = records.Introduction
pub type Meeting = records.Meeting
pub type Deal = records.Deal
pub type Specialist = records.Specialist
pub type RulingRow = records.RulingRow
pub type Name = records.Name
pub type Money = records.Money
pub type DealValue = records.DealValue
pub type Percent = records.Percent
pub type Policy = policies.Policy
pub type Role = policies.Role

// Records that have been checked, and why `Book(records)` may refuse them.
pub type Book = books.Book
pub type Invalid = validation.Invalid
pub type Table = validation.Table
pub type Problem = validation.Problem

// What comes back.
pub type Report = report.Report
pub type Total = report.Total
pub type Settlement = settlement.Settlement
pub type Award = awards.Award
pub type Dispute = awards.Dispute
pub type Extra = extras.Extra
pub type UnknownCustomer = settlement.UnknownCustomer
pub type Evidence = claims.Evidence
pub type Basis = claims.Basis
pub type Rejection = claims.Rejection
pub type Reason = claims.Reason
pub type UnappliedRuling = rulings.UnappliedRuling
pub type Obstacle = rulings.Obstacle
