#!/bin/sh
# Settles a large company's year with the built program, and checks its totals against the input.
set -e
deals=${DEALS:-100000}

mkdir year
awk -v deals="$deals" '
function pick(count) { return int(rand() * count) }
function person() { return "p" pick(2000) }
function customer() { return "c" pick(customers) }
function date(year) { return sprintf("%d-%02d-%02d", year, 1 + pick(12), 1 + pick(28)) }
function row(table, text) { print text > ("year/" table ".csv") }
BEGIN {
  srand(1)
  customers = deals / 5
  row("people", "name,manager")
  row("customers", "name,territory,parent,parent_since")
  row("territories", "territory,person,first_day,last_day")
  row("accounts", "customer,person,first_day,last_day")
  row("introductions", "person,customer,registered")
  row("meetings", "person,customer,date")
  row("deals", "id,customer,closed,value")
  row("specialists", "person,deal,percent")

  for (i = 0; i < 2000; i++) row("people", "p" i "," (i ? "p" int((i - 1) / 7) : ""))
  for (i = 0; i < 500; i++) {
    row("customers", "idle" i ",t" i ",,")
    for (year = 2023; year <= 2026; year++) {
      row("territories", "t" i "," person() "," date(year) "," date(year + 1))
    }
  }
  for (i = 0; i < customers; i++) {
    row("customers", "c" i "," (i % 4 ? ",c" (i - 1) : "t" pick(500) ",") ",")
    row("accounts", customer() "," person() "," date(2025) "," (i % 3 ? "" : date(2026)))
    row("introductions", person() "," customer() "," date(2026))
  }
  for (i = 0; i < deals; i++) {
    cents = pick(50000000)
    sold += cents
    row("deals", sprintf("d%d,%s,%s,%.2f", i, customer(), date(2026), cents / 100))
    if (i % 4 == 0) row("specialists", person() ",d" i ",12.5")
    for (j = 0; j < 5; j++) row("meetings", person() "," customer() "," date(2026))
  }
  printf "%.0f\n", sold > "sold"
}'

"$PROGRAM" year > printed
tr -d ',.:' < printed > in_cents
read -r count _ _ worth credited _ held _ < in_cents
top_team=$(awk '/^Manager/ { teams = 1 } teams && $1 == "p0" { print $2 }' in_cents)

set -x
test "$count" = "$deals"
test "$worth" = "$(cat sold)"
test $((credited + held)) = "$worth"
test "$credited" -gt "$held"
test "$top_team" = "$credited"

"$PROGRAM" year --deal d7 > explained
grep -q '^d7: ' explained
"$PROGRAM" year --json > report.json
test "$(tr '[' '\n' < report.json | grep -c '"awards":$')" = "$deals"
