# Per-frame grant engine

Replays recorded queue reports through the upstream scheduler of a passive optical network, and
prints each frame's grants. Every terminal first gets the lesser of its request and its assured
rate, and the rest of the frame is shared in proportion to weight. NOTES.md says exactly how.

## Running it

    stet build -o tmp/grants
    tmp/grants examples/pon.conf < examples/frames.txt

The configuration has a capacity and up to 128 terminals. Ids, rates and requests are whole numbers
from 0 to 4294967295, and weights are from 1 to 65535.

    # The capacity and the rates are in grant units per frame.
    capacity 100
    terminal 1 assured 30 maximum 50 weight 1
    terminal 2 assured 10 maximum 90 weight 3
    terminal 7 assured 0 maximum 100 weight 1

Each line of standard input is one frame of `ID:UNITS` reports. A terminal that doesn't report
requests nothing, so an empty line is an idle frame.

    1:80 2:20 7:5

    1:99 2:99 7:99

The output has a line for each frame, and then the number of frames in which each terminal was
*starved* (held back by a full frame) or *capped* (held back by its maximum).

    frame=1 grants=1:50,2:20,7:5 unused=25 starved= capped=1
    frame=2 grants=1:0,2:0,7:0 unused=100 starved= capped=
    frame=3 grants=1:42,2:46,7:12 unused=0 starved=1,2,7 capped=
    summary frames=3
    summary terminal=1 starved=1 capped=1
    summary terminal=2 starved=1 capped=0
    summary terminal=7 starved=1 capped=0

`--pace` writes a frame every 125 µs, or at another `--period`:

    tmp/grants --pace --period 500ms examples/pon.conf < examples/frames.txt

It exits with 1 for a bad frame, and with 2 for a bad option, a configuration that's refused, input
that can't be read or output that can't be written.

On one core of a Xeon server, a congested frame of 128 terminals takes 6 to 8 µs, including reading
and printing, or 9 to 12 µs with the largest numbers.

## What's proved

These hold for every configuration and every frame's requests.

- No frame is scheduled under a configuration whose assured rates add up to more than its capacity
  (src/network.stet).
- Every terminal gets at least the lesser of its request and its assured rate, and no more than its
  request or its maximum (src/engine.stet).
- A frame's grants never add up to more than its capacity, and they fill it unless every terminal
  has reached its request or its maximum.
- The batched sharing in src/surplus.stet gives exactly what the one-unit-at-a-time loop in
  src/plain.stet gives. No terminal is passed over for a unit that was due to it by weight and id.
- Going from a line of reports to its line of output never allocates or frees (src/replay.stet).
- No line of reports can crash the code that reads it or the code that works out its grants.

## What's only tested

- That the configuration's text and the reports are read as the right numbers, that the grants are
  printed rightly, and which terminals are starved or capped. The whole output is compared with a
  separate model's, and test/limits.py checks the grants for 128 terminals and the largest numbers.
- Pacing, and keeping up with 8,000 frames a second (test/frame_rate.sh).
- That an output line fits its fixed buffer, which is also checked at run time.

Reading standard input and writing standard output are outside the proof about the heap. They reuse
their buffers, and a count by hand showed no more allocations for 8,000 frames than for 2,000.
