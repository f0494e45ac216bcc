// Reads the command's files: a folder with a CSV file for each kind of record, and a policy.

import credit {
  Book, Customer, Deal, Introduction, Meeting, Name, Person, Policy, Records, RulingRow, Specialist,
  Table, Tenure,
}
import csv { Csv }
import io
import json
import time { Date }

// The message says where the mistake is.
pub data BadInput { message: Text }

pub fn read_policy(file: Path) -> Policy {
  contents = io.read(file)
  json.decode_strict<Policy>(contents) catch e { fail BadInput { message: "the policy: {e}" } }
}

data TerritoryRow is Csv { territory: Name, person: Name, first_day: Date, last_day: Date? }
data AccountRow is Csv { customer: Name, person: Name, first_day: Date, last_day: Date? }

// Every file but the rulings has to be there, since a misnamed meetings.csv would quietly expire
// introductions.
pub fn read_book(folder: Path) -> Book {
  var source = Source { folder }
  records = Records {
    people: source.rows<Person>(:people, optional_columns: ["deputy"]),
    customers: source.rows<Customer>(:customers),
    territories: source.rows<TerritoryRow>(:territories).map(row => {
      Tenure {
        person: row.person,
        scope: row.territory,
        first_day: row.first_day,
        last_day: row.last_day,
      }
    }),
    accounts: source.rows<AccountRow>(:accounts).map(row => {
      Tenure {
        person: row.person,
        scope: row.customer,
        first_day: row.first_day,
        last_day: row.last_day,
      }
    }),
    introductions: source.rows<Introduction>(:introductions),
    meetings: source.rows<Meeting>(:meetings),
    deals: source.rows<Deal>(:deals),
    specialists: source.rows<Specialist>(:specialists),
    rulings: if source.has_rulings() { source.rows<RulingRow>(:rulings) } else { [] },
  }

  Book(records) catch invalid {
    line = source.line_numbers[invalid.table][invalid.index]
    fail mistake(invalid.table, "{invalid.problem.message()}, on line {line}")
  }
}

type Source { folder: Path, line_numbers: Map<Table, List<Int>> = Map() }

fn Source.file(self, table: Table) -> Path { "{@folder}/{table.name}.csv" }

// A misnamed file mustn't be taken for having no rulings.
fn Source.has_rulings(self) -> Bool {
  if io.exists(@file(:rulings)) { return true }

  for name in io.list_names(@folder) {
    lowered = name.lower_ascii()
    if lowered.starts_with("ruling") and lowered.ends_with(".csv") {
      fail BadInput { message: "the folder has \"{name}\", but no file named rulings.csv" }
    }
  }

  false
}

fn Source.rows<Row: Csv + Owned>(
  edit self,
  table: Table,
  optional_columns: [Str] = [],
) -> List<Row> {
  text = io.read_text(@file(table))
  var rows = List<Row>()
  {
    var reader = csv.named_reader(text, ',')

    // The header is checked even with no rows, since a file's only record could be taken for one.
    for column in csv.column_names<Row>() {
      if not reader.names.has(column) and not optional_columns.has(column) {
        fail Slip.missing_column(column)
      }
    }

    if table == :people { check_deputy_heading(reader.names) }

    while reader.next() {
      rows.push(reader.decode<Row>())
      check_cells(table, reader)
      @line_numbers.get_or_insert(table, []).push(reader.line)
    }
  } catch e {
    fail mistake(table, "{e}")
  }

  rows
}

// A misnamed column mustn't be taken for having no deputies.
fn check_deputy_heading(headings: [Text]) {
  if headings.has("deputy") { return }

  for heading in headings {
    if heading.lower_ascii().contains("deput") { fail Slip.misnamed_deputy(heading) }
  }
}

// Refuses two slips that would otherwise read as a valid record.
fn check_cells(table: Table, reader: csv.Reader) {
  if table == :deals and reader.get("value") is some(value) {
    if value.trim().cut('.').1?.size == 3 { fail Slip.three_decimals(reader.line) }
  }

  // A whole row of a ruling has at least seven commas.
  if table == :rulings and reader.get("note") is some(note) {
    has_line_break = note.has('\n') or note.has('\r')
    if has_line_break and note.count(",") >= 7 { fail Slip.swallowed_rows(reader.line) }
  }
}

// A mistake that leaves a file valid as CSV.
type Slip =
  | missing_column(Text)
  | misnamed_deputy(Text)
  | three_decimals(line: Int)
  | swallowed_rows(line: Int)

Slip is Shown {
  fn text(self) -> Text {
    match self {
      :missing_column(column) => "the header has no column named {column}"
      :misnamed_deputy(heading) => "the header has \"{heading}\", but no column named deputy"
      :three_decimals(line) => {
        "value: three digits after the point could mean thousands, "
          + "so write it like 8000 or 8.00, on line {line}"
      }
      :swallowed_rows(line) => {
        "note: has a line break and seven or more commas, "
          + "so a stray quote may have swallowed the rows below, on line {line}"
      }
    }
  }
}

fn mistake(table: Table, message: Str) -> BadInput {
  BadInput { message: "{table.name}.csv: {message}" }
}
