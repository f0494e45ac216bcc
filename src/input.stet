// Reads the command's files: a folder with a CSV file for each kind of record, and a policy.

import credit {
  Book, Customer, Deal, Introduction, Meeting, Name, Person, Policy, Records, RulingRow, Specialist,
  Table, Tenure,
}
import csv { Csv }
import io
import json
import time { Date }

// The message says where the mistake is.
pub data BadInput { message: Text }

pub fn read_policy(file: Path) -> Policy {
  contents = io.read(file)
  json.decode_strict<Policy>(contents) catch e { fail BadInput { message: "the policy: {e}" } }
}

// Every file but the rulings has to be there, since a misnamed meetings.csv would quietly expire
// introductions.
pub fn read_book(folder: Path) -> Book {
  var source = Source { folder }
  records = Records {
    people: source.rows<Person>(:people, on_missing_column: allow_no_deputies),
    customers: source.rows<Customer>(:customers),
    territories: source.rows<TerritoryRow>(:territories).map(row => row.tenure()),
    accounts: source.rows<AccountRow>(:accounts).map(row => row.tenure()),
    introductions: source.rows<Introduction>(:introductions),
    meetings: source.rows<Meeting>(:meetings),
    deals: source.rows<Deal>(:deals, check_row: check_value),
    specialists: source.rows<Specialist>(:specialists),
    rulings: source.rulings(),
  }

  Book(records) catch invalid {
    line = source.line_numbers[invalid.table][invalid.index]
    fail mistake(invalid.table, "{invalid.problem.message()}, on line {line}")
  }
}

type Source { folder: Path, line_numbers: Map<Table, List<Int>> = Map() }

fn Source.file(self, table: Table) -> Path { "{@folder}/{table.name}.csv" }

// Reads any table, and remembers the line of each row. `check_row` sees the cells as they were
// written, once they have been read as a valid record.
fn Source.rows<Row: Csv + Owned>(
  edit self,
  table: Table,
  on_missing_column: fn(Str, [Text]) fails Slip = refuse_missing_column,
  check_row: fn(csv.Reader) fails Slip = accept_row,
) -> List<Row> {
  text = io.read_text(@file(table))
  var rows = List<Row>()
  {
    var reader = csv.named_reader(text, ',')

    // The header is checked even with no rows, since a file's only record could be taken for one.
    for column in csv.column_names<Row>() {
      if not reader.names.has(column) { on_missing_column(column, reader.names) }
    }

    while reader.next() {
      rows.push(reader.decode<Row>())
      check_row(reader)
      @line_numbers.get_or_insert(table, []).push(reader.line)
    }
  } catch e {
    fail mistake(table, "{e}")
  }

  rows
}

fn refuse_missing_column(column: Str, _headings: [Text]) { fail Slip.missing_column(column) }

fn accept_row(_reader: csv.Reader) {}

// The people may have no column of deputies, but a misnamed one mustn't be taken for that.
fn allow_no_deputies(column: Str, headings: [Text]) {
  if column != "deputy" { fail Slip.missing_column(column) }

  for heading in headings {
    if heading.lower_ascii().contains("deput") { fail Slip.misnamed_deputy(heading) }
  }
}

// Each file has its own heading for a tenure's scope, which its messages have to use.
data TerritoryRow is Csv { territory: Name, person: Name, first_day: Date, last_day: Date? }
data AccountRow is Csv { customer: Name, person: Name, first_day: Date, last_day: Date? }

fn TerritoryRow.tenure(self) -> Tenure {
  Tenure { person: @person, scope: @territory, first_day: @first_day, last_day: @last_day }
}

fn AccountRow.tenure(self) -> Tenure {
  Tenure { person: @person, scope: @customer, first_day: @first_day, last_day: @last_day }
}

// A deal's value of 8.000 would read as 8.00, though it may mean eight thousand.
fn check_value(reader: csv.Reader) {
  if reader.get("value") is some(value) and value.trim().cut('.').1?.size == 3 {
    fail Slip.three_decimals(reader.line)
  }
}

// There may be no file of rulings, but a misnamed one mustn't be taken for that.
fn Source.rulings(edit self) -> List<RulingRow> {
  if io.exists(@file(:rulings)) { return @rows<RulingRow>(:rulings, check_row: check_note) }

  for name in io.list_names(@folder) {
    lowered = name.lower_ascii()
    if lowered.starts_with("ruling") and lowered.ends_with(".csv") {
      fail BadInput { message: "the folder has \"{name}\", but no file named rulings.csv" }
    }
  }

  []
}

// A stray quote in a ruling's note can swallow whole rows, each of which has at least seven commas.
fn check_note(reader: csv.Reader) {
  if reader.get("note") is some(note) {
    has_line_break = note.has('\n') or note.has('\r')
    if has_line_break and note.count(",") >= 7 { fail Slip.swallowed_rows(reader.line) }
  }
}

// A mistake that leaves a file valid as CSV.
type Slip =
  | missing_column(Text)
  | misnamed_deputy(Text)
  | three_decimals(line: Int)
  | swallowed_rows(line: Int)

Slip is Shown {
  fn text(self) -> Text {
    match self {
      :missing_column(column) => "the header has no column named {column}"
      :misnamed_deputy(heading) => "the header has \"{heading}\", but no column named deputy"
      :three_decimals(line) => {
        "value: three digits after the point could mean thousands, "
          + "so write it like 8000 or 8.00, on line {line}"
      }
      :swallowed_rows(line) => {
        "note: has a line break and seven or more commas, "
          + "so a stray quote may have swallowed the rows below, on line {line}"
      }
    }
  }
}

fn mistake(table: Table, message: Str) -> BadInput {
  BadInput { message: "{table.name}.csv: {message}" }
}
