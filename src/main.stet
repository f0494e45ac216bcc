// The command that drives the library.

import cli
import credit { Policy, settle, settle_deal }
import io
import json
import system
import ./display
import ./input { BadInput }

// Settles who gets credit for each deal.
data Options {
  folder: cli.File,   // holds people.csv, deals.csv and the other records
  deal: Text?,        // show the evidence for one deal
  policy: cli.File?,  // a JSON file that changes the plan's numbers
  as_json: Bool,      // print the whole answer as JSON
}

Options is cli.Cli { folder as "FOLDER", deal as "--deal ID", as_json as "--json" }

fn answer(options: Options) -> Text {
  book = input.read_book(options.folder.path())
  policy = if options.policy is some(file) { input.read_policy(file.path()) } else { Policy {} }
  if options.deal is some(id) {
    deal = book.deals.first_where(each => each.id == id)
      else fail BadInput { message: "there's no deal \"{id}\"" }
    settlement = settle_deal(book, deal, policy) catch _ {
      panic("a book has its deals' customers")
    }

    if options.as_json { json.encode(settlement) + "\n" } else { display.explanation(settlement) }
  } else {
    report = settle(book, policy, keep_rejected: options.as_json)
    if options.as_json { json.encode(report) + "\n" } else { display.summary(report) }
  }
}

fn complain(exit_code: u8, message: Str) -> u8 {
  io.report(exit_code, "dealcredit: {system.unquoted_line(message)}")
}

fn main() -> u8 {
  options = cli.read<Options>("dealcredit") catch e { return cli.report(e) }
  text = answer(options) catch e {
    return match e {
      BadInput(mistake) => complain(1, mistake.message)
      io.Error(failure) => complain(2, failure.unquoted())
    }
  }

  io.with_stdout(add => add(text)) catch e { return complain(3, "output was lost: {e.unquoted()}") }
  0
}
