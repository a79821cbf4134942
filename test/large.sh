#!/bin/sh
# Previews a large office in which one hold reaches down a very long chain, and then disposes of a
# batch, with a kill partway through.
set -eu

cases=${CASES:-200000}
batch=${BATCH:-500}

mkdir -p office/folders
cd office
awk -v cases="$cases" 'BEGIN {
  print "rule,series,starts,period,action" > "schedule.csv"
  for (s = 0; s < 100; s++) {
    print "Y" s ",s" s ",year_end,5 years," (s % 2 ? "transfer" : "destroy") > "schedule.csv"
    print "C" s ",s" s ",closure,1 year,destroy" > "schedule.csv"
  }

  print "case,series,title" > "cases.csv"
  print "case,event,date" > "events.csv"
  print "case,link,other" > "links.csv"
  for (i = 1; i <= cases; i++) {
    print "K" i ",s" i % 100 ",Case " i > "cases.csv"
    print "K" i ",closed,2001-02-03" > "events.csv"
    if (i > cases / 2 + 1) print "K" i ",relies_on,K" i - 1 > "links.csv"
  }

  print "hold,case,placed,released,reason\nH,K" cases ",2002-01-01,,Lawsuit" > "holds.csv"
}'
(cd folders && seq "$batch" | sed 's/^/K/' | xargs mkdir)
cd ..

"$PROGRAM" preview office > preview
tail -n 1 preview | grep -q "$((cases / 4)) to destroy, $((cases / 4)) to transfer, $((cases / 2)) to keep"
test "$("$PROGRAM" explain office "K$((cases / 2 + 1))" | grep -c '^    K.* relies on')" = $((cases / 2 - 1))

"$PROGRAM" propose office > proposal
head -n $((batch + 1)) proposal | sed -E '2,$ s/("")?,("")?$/yes,Ann/' > sheet.csv

"$PROGRAM" dispose office sheet.csv > /dev/null &
run=$!
while [ -d office/folders/K10 ] && kill -0 "$run" 2> /dev/null; do sleep 0.01; done
kill -9 "$run" 2> /dev/null || true
wait "$run" || true

"$PROGRAM" dispose office sheet.csv > /dev/null
test "$(wc -l < office/register.csv)" -eq $((batch + 1))
test "$(ls office/transferred | wc -l)" -eq $((batch / 2))
test -z "$(ls office/folders)$(ls office/staging)"
