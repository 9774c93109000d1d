#!/bin/sh
# Checks the built program's exit codes, and which stream gets each kind of output.
set -eu

# The caller says where standard output goes.
expect_exit() {
  code=0
  "$PROGRAM" regions.csv rates.csv targets.csv 2> err || code=$?
  [ "$code" = "$1" ] || { echo "expected exit code $1, but got $code: $(cat err)" >&2; exit 1; }
}

expect_text() {
  grep -qF -- "$2" "$1" || { echo "expected '$2' in $1, but got: $(cat "$1")"; exit 1; }
}

printf '%s\n' region,villages,households,village_cost,household_cost,nonresponse \
  Teso,10,100,300,20,50% > regions.csv
printf '%s\n' indicator,region,rate,icc nets,Teso,50%,0 > rates.csv
expect_exit 2 > out
expect_text err 'targets.csv: no such file or folder'

printf '%s\n' indicator,region,margin nets,Teso,9.8% > targets.csv
expect_exit 0 > out
expect_text out 'Total    3,000       2,000  5,000'
[ ! -s err ]

# Output that is closed, that is open only for reading, and that is on a full disk.
expect_exit 3 >&-
expect_text err 'allocate: the output is incomplete'
expect_exit 3 1< out
expect_text err 'allocate: the output is incomplete'
if [ -c /dev/full ]; then
  expect_exit 3 > /dev/full
  expect_text err 'allocate: the output is incomplete: "standard output": the disk is full'
fi

# A file that takes only the first 512 bytes of the report.
(
  trap '' XFSZ
  ulimit -f 1
  expect_exit 3 > out
)
expect_text out 'Sample sizes'
expect_text err 'allocate: the output is incomplete'

printf '%s\n' indicator,region,margin nets,Teso,9.79% > targets.csv
expect_exit 1 > out
expect_text err 'nets       Teso  ±9.79          ±9.80'
[ ! -s out ]
