#!/bin/sh
# Checks that the built program, $PROGRAM, keeps up with 8,000 congested frames a second from 128
# terminals, and that --pace holds it to that rate.
set -eu

awk 'BEGIN {
  print "capacity 19440"
  for (id = 1; id <= 128; id++) print "terminal", id, "assured 50 maximum 400 weight", id % 8 + 1
}' > pon.conf

awk 'BEGIN {
  for (frame = 0; frame < 16000; frame++) {
    for (id = 1; id <= 128; id++) printf "%d:%d ", id, rand() * 600
    print ""
  }
}' > frames

# Prints how many milliseconds a replay takes. Its output goes to the file that's named first.
time_replay() {
  output=$1
  shift
  start=$(date +%s%N)
  "$PROGRAM" "$@" pon.conf < frames > "$output" || exit 1
  echo $((($(date +%s%N) - start) / 1000000))
}

unpaced_ms=$(time_replay unpaced)
paced_ms=$(time_replay paced --pace)
echo "2 s of frames took $unpaced_ms ms, and $paced_ms ms when paced"

grep -qx 'summary frames=16000' unpaced
cmp unpaced paced
[ "$unpaced_ms" -lt 2000 ]
[ "$paced_ms" -ge 1999 ]
[ "$paced_ms" -lt 4000 ]
