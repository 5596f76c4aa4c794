#!/bin/sh
# Tests the output and exit codes of the built program, $PROGRAM. It runs in an empty folder.
set -eu

# Runs a command, saves what it prints in the files out and err, and checks its exit code.
expect_exit() {
  expected_code=$1
  shift
  code=0
  "$@" > out 2> err || code=$?
  if [ "$code" != "$expected_code" ]; then
    echo "$*: expected exit code $expected_code, but got $code: $(cat err)"
    exit 1
  fi
}

expect_text() {
  grep -qF -- "$2" "$1" || { echo "expected '$2' in $1, but got: $(cat "$1")"; exit 1; }
}

examples=$(dirname "$0")/../examples
expect_exit 0 "$PROGRAM" "$examples/village"
expect_text out 'Gas boiler, 84 kW (not 140)'
expect_text out '2028  The target is missed by 23,077 kWh.'

# This loft and heat store together cut the peak to 14 kW, but 228,000 kWh a year takes 27.
cp -R "$examples/village" flat
sed 's/^School,Loft,14000,15,15/School,Loft,14000,5,60/' "$examples/village/insulation.csv" \
  > flat/insulation.csv
echo 'School,Heat store,100,0,75,30,no' >> flat/insulation.csv
expect_exit 0 "$PROGRAM" flat
expect_text out '27 kW (not 140)'

# One measure may not go that far.
echo 'School,Roof,14000,5,90,30,no' >> flat/insulation.csv
expect_exit 2 "$PROGRAM" flat
expect_text err 'insulation.csv, line 8: peak_saving_percent'

expect_exit 2 "$PROGRAM" missing
expect_text err 'no such file or folder'

expect_exit 0 "$PROGRAM" --help
expect_text out usage

# The real runtime has to let it create and replace the file, and report one that it can't.
expect_exit 0 "$PROGRAM" "$examples/village" --save plan.csv
expect_text plan.csv '2030,School,Gas boiler,agreed'
expect_exit 0 "$PROGRAM" "$examples/village" --revise plan.csv --save plan.csv
expect_text out CHANGES
expect_text plan.csv '2030,School,Gas boiler,agreed'

for unusable in missing/plan.csv plan.csv/plan.csv flat; do
  expect_exit 3 "$PROGRAM" "$examples/village" --save "$unusable"
  expect_text err "the plan wasn't saved"
  expect_exit 2 "$PROGRAM" "$examples/village" --revise "$unusable"
  expect_text err "$unusable"
done

# A long record of past jobs is kept whole, and changes nothing in the report.
expect_exit 0 "$PROGRAM" "$examples/village" --revise plan.csv
mv out without_past
{
  head -n 1 plan.csv
  seq 50000 | sed 's/.*/2026,Sold &,Loft,Agreed\n2020,school,gas boiler,FIXED/'
  tail -n +2 plan.csv
} > long.csv
expect_exit 0 "$PROGRAM" "$examples/village" --revise long.csv --save next.csv
cmp out without_past
cmp long.csv next.csv

# The search may overspend on its way, but all of this heating together would overflow a total.
mkdir dearest
for sheet in years buildings insulation heating; do
  head -n 1 "$examples/village/$sheet.csv" > "dearest/$sheet.csv"
done
echo '2027,1000000000000,' >> dearest/years.csv
seq 3000 | sed 's/$/,1000000000,1000000,10,10000,20,20,/' >> dearest/buildings.csv
seq 3000 | sed 's/$/,Boiler,1000000000000,100000000,,100,1,20,no/' >> dearest/heating.csv
expect_exit 0 "$PROGRAM" dearest
expect_text out '3000 is left with worn-out heating.'
