#!/bin/sh
# Checks that the built program, $PROGRAM, keeps up with 8,000 congested frames a second from 128
# terminals, and that --pace holds it to that rate. It does so for both versions of the code, and
# with --queues.
set -eu

# Makes a network and its frames. The arguments are the first id, the first weight, and a factor for
# all the amounts.
make_load() {
  awk -v first="$1" -v weight="$2" -v scale="$3" 'BEGIN {
    printf "capacity %.0f\n", 19440 * scale
    for (n = 0; n < 128; n++) {
      printf "terminal %.0f assured %.0f maximum %.0f weight %d\n", first + n, 50 * scale,
        400 * scale, weight + (n + 1) % 8
    }
  }' > pon.conf

  awk -v first="$1" -v scale="$3" 'BEGIN {
    for (frame = 0; frame < 16000; frame++) {
      for (n = 0; n < 128; n++) printf "%.0f:%d ", first + n, rand() * 600 * scale
      print ""
    }
  }' > frames
}

# Prints how many milliseconds a replay takes. Its output goes to the file that's named first.
time_replay() {
  output=$1
  shift
  start=$(date +%s%N)
  "$PROGRAM" "$@" pon.conf < frames > "$output" || exit 1
  echo $((($(date +%s%N) - start) / 1000000))
}

# The arguments are a name for the case, and any options.
check_rate() {
  name=$1
  shift
  unpaced_ms=$(time_replay unpaced "$@")
  paced_ms=$(time_replay paced --pace "$@")
  echo "$name: 2 s of frames took $unpaced_ms ms, and $paced_ms ms when paced"

  grep -qx "summary frames=16000${1:+ arrived=.*}" unpaced
  [ "$(grep -c ' unused=0 ' unpaced)" -eq 16000 ]
  cmp unpaced paced
  [ "$unpaced_ms" -lt 2000 ]
  [ "$paced_ms" -ge 1999 ]
  [ "$paced_ms" -lt 4000 ]
}

make_load 1 1 1
check_rate "the vector code"

# The queues grow until their units wait for the longest deadline.
check_rate "long queues" --queues
grep -q 'max_wait=1000$' unpaced

# Long numbers and heavy, close weights are the general code's slowest case.
make_load 4294967168 65528 200000
check_rate "the general code"
