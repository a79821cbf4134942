#!/bin/sh
# Runs an office of 300,000 cases, a third of them linked. Thousands of open cases and lenders rely
# on one case, from which a long chain hangs, so a search from each of them would take minutes.
set -eu

mkdir office
cd office
awk 'BEGIN {
  print "rule,series,starts,period,action" > "schedule.csv"
  print "M,moves,year_end,5 years,destroy" > "schedule.csv"
  print "N,names,closure,10 years,transfer_with_references" > "schedule.csv"
  print "case,series,title" > "cases.csv"
  print "case,event,date" > "events.csv"
  print "case,link,other" > "links.csv"
  print "hold,case,placed,released,reason" > "holds.csv"
  for (i = 1; i <= 25000; i++) {
    print "O" i ",moves,\nN" i ",names," > "cases.csv"
    print "N" i ",closed," 1950 + i % 50 "-02-03" > "events.csv"
    print "O" i ",relies_on,K1\nN" i ",relies_on,K1" > "links.csv"
  }

  for (i = 1; i <= 250000; i++) {
    print "K" i ",moves," > "cases.csv"
    print "K" i ",closed,2001-02-03" > "events.csv"
    if (i < 50000) print "K" i (i < 25000 ? ",relies_on" : ",appealed_in") ",K" i + 1 > "links.csv"
  }

  print "O25000,relies_on,K250000" > "links.csv"
}'
cd ..

# Each takes about a second, and the limit leaves room for a slow machine.
run() { timeout 30 "$PROGRAM" "$1" office --on "$2" > out; }

run preview 2027-01-07
test "$(grep -c 'open case O1 relies on it$' out)" = 50000
test "$(tail -n 1 out)" = 'On 2027-01-07: 199999 to destroy, 25000 to transfer, 75001 to keep.'

run preview 2008-01-01
test "$(grep -c ' 2009-02-03  N of N49: .*; then transfer$' out)" = 50000

run blockers 2027-01-07
test "$(sed -n 2p out)" = 'O25000  50001    the case is open'
test "$(grep -c '^O[0-9]* *50000 ' out)" = 24999
test "$(tail -n 1 out)" = 'On 2027-01-07: 50001 folders blocked.'

# With their series renamed in the schedule, the lenders block the chain too.
mv office/schedule.csv schedule.csv
sed 's/,names,/,name_changes,/' schedule.csv > office/schedule.csv
run blockers 2027-01-07
test "$(grep -c '^N[0-9]* *50000 *the schedule has no rule for the series "names"$' out)" = 25000
mv schedule.csv office/schedule.csv

# Every lender is removed, and so is the whole chain but its last case, which still hears from them.
awk -F, 'BEGIN { print "entry,case,title,series,action,keep_until,disposed_on,approved_by,basis" }
  NR == 1 || /^O/ || $1 == "K50000" { print > "listed"; next }
  { print ++entries "," $1 ",," $2 ",transfer,2009-02-03,2010-01-01,Ann,N" }
' office/cases.csv > office/register.csv
mv listed office/cases.csv

run preview 2027-01-07
grep -q '^K50000 .* open case O1 relies on it$' out
test "$(tail -n 1 out)" = 'On 2027-01-07: 0 to destroy, 0 to transfer, 25001 to keep.'

run preview 2008-01-01
grep -q '^K50000 .* 2009-02-03  N of N49: .*; then transfer$' out

run blockers 2027-01-07
test "$(grep -c '^O[0-9]* *1 ' out)" = 25000
test "$(tail -n 1 out)" = 'On 2027-01-07: 1 folder blocked.'
