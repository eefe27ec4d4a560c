#!/bin/sh
# Tests the output and exit codes of the built program, $PROGRAM. It runs in an empty folder.
set -eu

# Runs a command, saves what it prints in the files out and err, and checks its exit code.
expect_exit() {
  expected_code=$1
  shift
  code=0
  "$@" > out 2> err || code=$?
  if [ "$code" != "$expected_code" ]; then
    echo "$*: expected exit code $expected_code, but got $code: $(cat err)"
    exit 1
  fi
}

expect_text() {
  grep -qF -- "$2" "$1" || { echo "expected '$2' in $1, but got: $(cat "$1")"; exit 1; }
}

printf 'calendar desk\nhours mon-sun 00:00-24:00\noffset +00:00\n' > calendars
printf 'ticket,time,event,calendar,allowance,reason\nA,2000-01-01T00:00Z,open,desk,1h,\n' > tickets

expect_exit 0 "$PROGRAM" -c calendars tickets --at 2000-01-01T01:00:00Z
expect_text out '1 ticket, 0 late'
expect_exit 0 "$PROGRAM" -c calendars tickets --at 2000-01-01T01:00:01Z
expect_text out '1 ticket, 1 late'

# With no --at, the report is for the present, whatever the machine's time zone.
before=$(date -u +%s)
expect_exit 0 env TZ=Asia/Tokyo "$PROGRAM" -c calendars tickets
reported=$(date -u +%s -d "$(sed -n 's/^At \(.*Z\):.*/\1/p' out)")
[ "$before" -le "$reported" ]
[ "$reported" -le "$(date -u +%s)" ]

expect_exit 1 "$PROGRAM" -c tickets calendars
expect_text err 'tickets:1: expected `calendar NAME` first'

expect_exit 2 "$PROGRAM" -c calendars missing
expect_text err 'no such file or folder'

# A warning goes to standard error, and leaves the report as it was.
"$PROGRAM" -c calendars tickets --at 2000-01-01T01:00Z > report
printf 'holiday 1999-12-25\n' | cat calendars - > expired
expect_exit 0 "$PROGRAM" -c expired tickets --at 2000-01-01T01:00Z
expect_text err '`desk` has no holiday or offset change after 1999'
cmp out report

if [ -c /dev/full ]; then
  expect_exit 0 sh -c '"$PROGRAM" -c expired tickets --at 2000-01-01T01:00Z 2> /dev/full'
  cmp out report
  expect_exit 3 sh -c '"$PROGRAM" -c calendars tickets > /dev/full'
  expect_text err 'the report is incomplete'
fi

expect_exit 0 "$PROGRAM" --help
expect_text out usage
expect_text out '--due-within LENGTH'
