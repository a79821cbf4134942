#!/bin/sh
# Takes a small office through a whole disposal with the built program, on a real disk with links.
set -eu

mkdir -p office/folders/old/scans office/folders/kept office/folders/permanent outside
echo precious > outside/file
echo scan > office/folders/old/scans/page
echo deed > office/folders/permanent/deed
ln -s ../../../outside office/folders/old/link
ln -s ../../outside office/folders/linked

cd office
printf '%s\n' rule,series,starts,period,action 'D,d,year_end,1 year,destroy' \
  'T,t,closure,1 year,transfer' > schedule.csv
printf '%s\n' case,series,title old,d,Väinö kept,d, permanent,t, linked,d, > cases.csv
printf '%s\n' case,event,date old,closed,2001-01-01 kept,closed,2001-01-01 \
  permanent,closed,2001-01-01 linked,closed,2001-01-01 > events.csv
echo case,link,other > links.csv
printf '%s\n' hold,case,placed,released,reason H,kept,2001-01-01,,Lawsuit > holds.csv
cd ..

"$PROGRAM" preview office | grep -q '2 to destroy, 1 to transfer, 1 to keep'
"$PROGRAM" propose office | sed -E '2,$ s/("")?,("")?$/yes,Ann/' > sheet.csv

code=0
"$PROGRAM" dispose office sheet.csv > out 2> err || code=$?
test "$code" = 1
printf '%s\n' 'old destroyed, entry 1' 'permanent transferred, entry 2' | diff - out
echo "disposal: linked was left alone: folders/linked isn't a directory" | diff - err

# No link was followed.
test "$(cat outside/file)" = precious
test "$(ls office/folders | tr '\n' ' ')" = 'kept linked '
test "$(cat office/transferred/permanent/deed)" = deed
grep -q '^1,old,Väinö,d,destroy,2002-12-31,' office/register.csv
test "$("$PROGRAM" audit office)" = "folders/linked isn't a directory"
rm office/folders/linked
mkdir office/folders/linked
"$PROGRAM" audit office | grep -q 'has 2 entries'

# Nor is a link in place of one of the program's own directories or files.
for name in staging transferred register.csv; do
  mv "office/$name" "outside/$name"
  ln -s "../outside/$name" "office/$name"
  code=0
  "$PROGRAM" dispose office sheet.csv 2> err || code=$?
  test "$code" = 2
  echo "disposal: \"office/$name\": it's a symbolic link, which isn't followed" | diff - err
  rm "office/$name"
  mv "outside/$name" "office/$name"
done

# Exit code 2 would say that nothing was done, so it can't follow a disposal whose report was lost.
code=0
"$PROGRAM" dispose office sheet.csv > /dev/full 2> err || code=$?
test "$(ls office/folders)" = kept
test "$code" = 1
echo 'disposal: the report was lost, so see register.csv: "standard output": the disk is full' \
  | diff - err

# A name that the real disk can't hold is refused like a missing folder.
long=$(printf '%0300d' 0 | tr 0 L)
mkdir office/folders/short
printf '%s\n' "$long,d," short,d, >> office/cases.csv
printf '%s\n' "$long,closed,2001-01-01" short,closed,2001-01-01 >> office/events.csv
"$PROGRAM" propose office | sed -E '2,$ s/("")?,("")?$/yes,Ann/' > sheet.csv
code=0
"$PROGRAM" dispose office sheet.csv > out 2> err || code=$?
test "$code" = 1
echo 'short destroyed, entry 4' | diff - out
echo "disposal: $long was left alone: folders/$long isn't a directory" | diff - err

# A misfiled folder is found at a depth that no path can name, even if a link stands in for it.
levels=$(printf '%0100d/' 1 2 3 4 5 6 7 8 9 10)
mkdir -p "office/folders/deep/$levels/kept"
rmdir office/folders/kept
ln -s deep office/folders/kept
for _ in 1 2 3 4 5; do
  mkdir -p "outer/$levels"
  mv office/folders/deep "outer/$levels"
  mv outer office/folders/deep
done
echo deep,d, >> office/cases.csv
echo deep,closed,2001-01-01 >> office/events.csv
printf '%s\n' case,action,keep_until,approved,approved_by deep,destroy,2002-12-31,yes,Ann > sheet.csv
code=0
"$PROGRAM" dispose office sheet.csv 2> err || code=$?
test "$code" = 1
echo 'disposal: deep was left alone: it contains the folder of kept' | diff - err
rm office/folders/kept
mkdir office/folders/kept
test "$("$PROGRAM" dispose office sheet.csv)" = 'deep destroyed, entry 5'
