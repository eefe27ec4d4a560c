#!/bin/sh
# Runs the built program on many tickets, on very long histories, and over ten thousand years.
set -eu

awk 'BEGIN {
  for (region = 0; region < 50; region++) {
    print "calendar c" region "\nhours mon-fri 09:00-17:00\noffset +00:00"
    for (year = 2000; year < 2100; year++) {
      print "holiday " year "-01-01 " year "-05-01 " year "-12-25 " year "-12-26"
      print "offset +01:00 from " year "-03-28T01:00Z\noffset +00:00 from " year "-10-31T01:00Z"
    }
  }
  print "calendar always\nhours mon-sun 00:00-24:00\noffset +00:00"
}' > calendars
header=ticket,time,event,calendar,allowance,reason

# Each ticket uses 4 hours before it's resolved, and every other one is allowed a second less.
awk -v header=$header 'BEGIN {
  print header
  for (id = 0; id < 100000; id++) {
    print id ",2027-01-04T09:00Z,open,c" id % 50 "," (14400 - id % 2) "s,"
    print id ",2027-01-04T10:00Z,hold,,,customer"
    print id ",2027-02-01T12:00Z,move,c" (id + 1) % 50 ",,"
    print id ",2027-06-01T13:00Z,release,,,customer"
    print id ",2027-06-01T20:00Z,resolve,,,"
  }
}' > many
"$PROGRAM" -c calendars many --at 2028-01-01T00:00Z > out
grep -q '100,000 tickets, 50,000 late' out

# The late ones all have the same deadline, so they keep their order and their cells.
grep LATE out > late
"$PROGRAM" -c calendars many --at 2028-01-01T00:00Z --due-within 8h > out
grep -q '50,000 tickets, 50,000 late, 50,000 not shown' out
grep LATE out | cmp - late

# 100,000 unresolved tickets have outlived their 50 calendars, which get one warning each.
sed 's/,2027-/,2100-/' many > outlived
"$PROGRAM" -c calendars outlived --at 2100-03-01T00:00Z > out 2> err
[ "$(wc -l < err)" = 50 ]
[ "$(sort -u err | grep -c 'after 2099$')" = 50 ]

# Each ticket is due a second before the one above it, and only the first is outside the window.
awk -v header=$header 'BEGIN {
  print header
  for (id = 100000; id > 0; id--) print id ",2027-01-04T09:00Z,open,always," id "s,"
}' > backward
"$PROGRAM" -c calendars backward --at 2027-01-04T09:00Z --due-within 99999s > out
grep -q '99,999 tickets, 0 late, 1 not shown' out
awk '$2 == "always" && $1 == NR - 1 { in_place++ } END { exit in_place != 99999 }' out

# 200,000 holds are on at once, for one hour.
awk -v header=$header 'BEGIN {
  print header "\nlong,2027-01-04T09:00Z,open,c0,8h,"
  for (id = 0; id < 200000; id++) {
    print "long,2027-01-04T11:00Z,release,,,r" id "\nlong,2027-01-04T10:00Z,hold,,,r" id
  }
}' > long
"$PROGRAM" -c calendars long --at 2027-01-04T12:00Z > out
grep -q '2:00:00  6:00:00  no    2027-01-05 10:00:00Z' out

# A resolution ends 200,000 holds, and each is released after another reopening.
awk -v header=$header 'BEGIN {
  print header "\nended,2027-01-04T09:00Z,open,c0,8h,"
  for (id = 0; id < 200000; id++) {
    print "ended,2027-01-04T10:00Z,hold,,,r" id
    print "ended,2027-01-04T11:00Z,resolve,,,\nended,2027-01-04T11:00Z,reopen,,,"
    print "ended,2027-01-04T11:00Z,release,,,r" id
  }
}' > ended
"$PROGRAM" -c calendars ended --at 2027-01-04T12:00Z > out
grep -q '2:00:00  6:00:00  no    2027-01-05 10:00:00Z  running' out

# 100,000 changes of allowance, one each second from midnight on a Saturday. The ticket is urgent,
# and so running, for two seconds in every four. It is extended by just one, so toward the end
# it is late whenever it is urgent.
printf 'priority normal 8h\npriority urgent 4h on always\n' > priorities
awk -v header=$header 'BEGIN {
  print header "\nchanged,2027-01-02T00:00Z,open,c0,normal,"
  split("allow,,urgent extend,,1s allow,,normal extend,,0s", changes, " ")
  for (second = 0; second < 100000; second++) {
    printf "changed,2027-01-%02dT%02d:%02d:%02dZ,%s,\n", 2 + int(second / 86400),
      int(second / 3600) % 24, int(second / 60) % 60, second % 60, changes[1 + second % 4]
  }
}' > changed
"$PROGRAM" -c calendars -c priorities changed --at 2027-01-04T09:00Z > out
grep -q 'normal    13:53:20  1:03:20  earlier  2027-01-04 10:03:20Z  running' out

# 200,000 extensions at the same moment all add up, until the first one is read again.
awk -v header=$header 'BEGIN {
  print header "\nextended,2027-01-04T09:00Z,open,c0,0h,"
  for (id = 1; id <= 200000; id++) print "extended,2027-01-04T09:00Z,extend,," id "s,"
}' > extended
"$PROGRAM" -c calendars extended --at 2027-01-04T09:00Z > out
grep -q '0:00:00  5555583:20:00  no' out
sed -n '1p;3p' extended > overlap
"$PROGRAM" -c calendars extended overlap 2> err && exit 1
grep -q 'overlap:2: extended already has this extension at extended:3$' err

printf '%s\nold,0000-01-01T00:00Z,open,always,87658199h59m59s,\n' $header > old
"$PROGRAM" -c calendars old --at 9999-12-31T23:59:59Z > out
grep -q '87658199:59:59  0:00:00  no    9999-12-31 23:59:59Z' out
