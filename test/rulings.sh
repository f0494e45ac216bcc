#!/bin/sh
# Settles a year in which every deal is disputed and ruled on, with the built program. It's
# ruled on first by the top manager, and then by a deputy.
set -e
deals=${DEALS:-100000}

mkdir year
awk -v deals="$deals" '
function pick(count) { return int(rand() * count) }
function date(year) { return sprintf("%d-%02d-%02d", year, 1 + pick(12), 1 + pick(28)) }
function row(table, text) { print text > ("year/" table ".csv") }
function owner(territory, which) { return "p" (1000 + 2 * territory + which) }
function rule(id, deal, territory, decider,    start, percent) {
  start = id "," deal "," (territory < 0 ? "" : "territory_owner") "," decider "," date(2027)
  percent = 1 + pick(10000)
  row("rulings", sprintf("%s,%s,%.2f,led it", start, owner(territory, 0), percent / 100))
  row("rulings", sprintf("%s,%s,%.2f,", start, owner(territory, 1), (10000 - percent) / 100))
}
BEGIN {
  srand(1)
  row("people", "name,manager")
  row("customers", "name,territory,parent,parent_since")
  row("territories", "territory,person,first_day,last_day")
  row("accounts", "customer,person,first_day,last_day")
  row("introductions", "person,customer,registered")
  row("meetings", "person,customer,date")
  row("deals", "id,customer,closed,value")
  row("specialists", "person,deal,percent")
  row("rulings", "id,deal,role,decided_by,decided,person,percent,note")

  for (i = 0; i < 2000; i++) row("people", "p" i "," (i ? "p" int((i - 1) / 7) : ""))

  # Each territory has two owners, who tie. Nobody has a claim to the customer c-1.
  row("customers", "c-1,,,")
  for (i = 0; i < 500; i++) {
    row("customers", "c" i ",t" i ",,")
    for (j = 0; j < 2; j++) row("territories", "t" i "," owner(i, j) ",2025-01-01,")
  }

  # One deal in ten is unclaimed, and also has a ruling with no authority.
  for (i = 0; i < deals; i++) {
    territory = i % 10 ? pick(500) : -1
    cents = 1 + pick(50000000)
    sold += cents
    row("deals", sprintf("d%d,c%d,%s,%.2f", i, territory, date(2026), cents / 100))
    rule("r" i, "d" i, territory, "p0")
    if (territory < 0) rule("s" i, "d" i, territory, "")
  }
  printf "%.0f\n", sold > "sold"
}'

"$PROGRAM" year > printed
tr -d ',.:' < printed > in_cents
read -r _ _ _ _ credited _ held _ < in_cents
top_team=$(awk '/^Manager/ { teams = 1 } teams && $1 == "p0" { print $2 }' in_cents)

set -x
test "$credited" = "$(cat sold)"
test "$held" = 000
test "$top_team" = "$credited"
test "$(grep -c '^r[0-9]' printed)" = $((deals / 10))
test "$(grep -c 'no authority' printed)" = $((deals / 10))

"$PROGRAM" year --deal d7 > explained
grep -q 'ruling r7 by p0' explained
"$PROGRAM" year --json > report.json
test "$(tr '{' '\n' < report.json | grep -c '"note":"led it"')" = "$deals"

# Everyone names the same deputy, who then makes all of p0's rulings. The totals stay the same.
awk 'NR == 1 { print $0 ",deputy"; print "sub,,"; next } { print $0 ",sub" }' year/people.csv > edited
mv edited year/people.csv
sed 's/,p0,/,sub,/' year/rulings.csv > edited
mv edited year/rulings.csv
"$PROGRAM" year > deputized
grep '^p[0-9]' printed > totals
grep '^p[0-9]' deputized | cmp - totals
test "$(grep -c ' sub  *no authority' deputized)" = $((deals / 10))

rm year/rulings.csv
"$PROGRAM" year > unruled
test "$(grep -c ' sub for p[0-9]' unruled)" = $((deals - deals / 10))
