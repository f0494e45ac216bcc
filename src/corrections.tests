// Edits the records of a deal that has already closed, and checks what the command then pays.

import server/scenarios { run_command, write_file }
import ./example { add_rows, on_owners, outcome, retype, tie_ruling, with_example, write_owners }

test "editing a customer's parent changes a deal from before its parent_since" with scenarios {
  with_example(() => {
    retype("customers.csv", "Acme Group,2025-03-01", "Birch Foods,2026-12-01")
    expect run_command("example --deal D-101").stdout.lines()[2..5] == [
      "Credited     Primary  Evidence",
      "Eli       120,000.00  introduced Acme Labs on 2026-03-02; Ann met Acme Labs on 2026-03-12",
      "",
    ]
  })
}

test "entering a sold customer under a new name leaves its past deals alone" with scenarios {
  with_example(() => {
    before = run_command("example --deal D-101")
    add_rows("customers.csv", "Birch Labs,,Birch Foods,2026-12-01\n")
    add_rows("deals.csv", "D-104,Birch Labs,2026-12-15,10000.00\n")
    expect run_command("example --deal D-101") == before
    expect run_command("example --deal D-104").stdout.lines()[2..4] == [
      "Dispute       Held  Goes to  Why",
      "D-104    10,000.00  Noor     Dev and Eli have equal claims as territory owner",
    ]
  })
}

test "a successor who shares the handover day, and meets the buyer, ends the fading share"
    with scenarios {
  (bobs_first_day, expected) = each(
    ("2026-04-01", "Bob 45500.00, Ann 44500.00"),
    ("2026-03-31", "Bob 90000.00, Ann lost_on_last_day"),
  )
  with_example(() => {
    write_owners(["Ann,2025-01-01,2026-03-31", "Bob,{bobs_first_day},"], closed: "2026-04-01")
    write_file("example/meetings.csv", "person,customer,date\nBob,Dune,2026-03-31\n")
    expect outcome("D", []).join(", ") == expected
  })
}

test "a ruling follows a corrected value" with scenarios {
  with_example(() => {
    write_file("example/specialists.csv", "person,deal,percent\n")
    write_file(
      "example/deals.csv",
      "id,customer,closed,value\nD-102,Birch Foods,2026-07-10,70000\n",
    )
    expect outcome("D-102", tie_ruling()) == ["Ann 20000.00", "Dev 30000.00", "Eli 20000.00"]
  })
}

test "corrected records can change how much a ruling releases" with scenarios {
  ruling = on_owners("R1", "Mia", ["Ann,100", "Bob,0"], date: "04-10")
  with_example(() => {
    write_owners(
      ["Ann,2025-01-01,2026-01-02", "Bob,2025-01-01,2026-01-02", "Cal,2026-01-03,"],
      closed: "2026-04-01",
    )
    expect outcome("D", []) == ["Cal 89500.00", "500.00 for Mia"]
    expect outcome("D", ruling) == ["Cal 89500.00", "Ann 500.00", "Bob ruled_out"]

    write_owners(
      ["Ann,2025-01-01,2026-04-02", "Bob,2025-01-01,2026-04-02", "Cal,2026-04-03,"],
      closed: "2026-04-01",
    )
    expect outcome("D", ruling) == ["Ann 90000.00", "Cal started_after_close", "Bob ruled_out"]
  })
}
