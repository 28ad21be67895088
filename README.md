# Per-frame grant engine

Replays recorded queue reports through the upstream scheduler of a passive optical network, and
prints each frame's grants. Every terminal first gets the lesser of its request and its assured
rate, and the rest of the frame is shared in proportion to weight. NOTES.md says exactly how.

## Running it

    stet build -o tmp/grants
    tmp/grants examples/pon.conf < examples/frames.txt

The configuration has a capacity and up to 128 terminals. Ids, rates and requests are whole numbers
from 0 to 4294967295, and weights are from 1 to 65535.

    # The capacity and the rates are in grant units per frame.
    capacity 100
    terminal 1 assured 30 maximum 50 weight 1
    terminal 2 assured 10 maximum 90 weight 3
    terminal 7 assured 0 maximum 100 weight 1

Each line of standard input is one frame of `ID:UNITS` reports. A terminal that doesn't report
requests nothing, so an empty line is an idle frame.

    1:80 2:20 7:5

    1:99 2:99 7:99

The output has a line for each frame, and then the number of frames in which each terminal was
*starved* (held back by a full frame) or *capped* (held back by its maximum).

    frame=1 grants=1:50,2:20,7:5 unused=25 starved= capped=1
    frame=2 grants=1:0,2:0,7:0 unused=100 starved= capped=
    frame=3 grants=1:42,2:46,7:12 unused=0 starved=1,2,7 capped=
    summary frames=3
    summary terminal=1 starved=1 capped=1
    summary terminal=2 starved=1 capped=0
    summary terminal=7 starved=1 capped=0

`--pace` writes a frame every 125 µs, or at another `--period`:

    tmp/grants --pace --period 500ms examples/pon.conf < examples/frames.txt

It exits with 1 for a bad frame, and with 2 for a bad option, a configuration that's refused, input
that can't be read or output that can't be written.

## Speed

On four cores of a Xeon server, one minute of busy-hour traffic from 128 terminals (480,000 frames,
375 MB) is replayed from a file to a file in about 0.25 s and 4.3 MB. It takes 0.8 s on one core,
and 1 s from a pipe. slow/busy_hour.py makes that load and times it.

An unpaced file of over 256 KB is replayed on up to eight cores, or as many as `STET_CORES` allows.
Other input goes a line at a time. There are also two versions of the per-frame code, which give the
same output.

- **The vector code** (src/vector_*.stet) takes about 1 µs a frame. It's used if the capacity and
  every id are below 65535, the weights add up to at most 65535, and their least common multiple is
  at most 32767. It passes a line to the general parser unless its reports are in order of id, one
  space apart, with at most five digits in a number.
- **The general code** serves every other network, and takes 6 to 12 µs a frame.

## What's proved

These hold for every configuration and every frame's requests.

- No frame is scheduled under a configuration whose assured rates add up to more than its capacity
  (src/network.stet).
- Going from a line of reports to its line of output never allocates or frees (src/replay.stet).

These are proved for the general code only. Most networks get the vector code, for which they're
only tested.

- Every terminal gets at least the lesser of its request and its assured rate, and no more than its
  request or its maximum (src/engine.stet).
- A frame's grants never add up to more than its capacity, and they fill it unless every terminal
  has reached its request or its maximum.
- The batched sharing in src/surplus.stet gives exactly what the one-unit-at-a-time loop in
  src/plain.stet gives. No terminal is passed over for a unit that was due to it by weight and id.
- No line of reports can crash the code that reads it or the code that works out its grants.

## What's only tested

- That the vector code reads the same requests, gives the same grants and writes the same lines as
  the general code, and doesn't crash or hang.
- That the configuration's text and the reports are read as the right numbers, that the grants are
  printed rightly, and which terminals are starved or capped. The whole output is compared with a
  separate model's, and test/limits.py checks the grants for 128 terminals and the largest numbers.
- That several cores write what one would, and stop at the first bad frame. The tests race them in
  a simulation, and test/large_file.py runs them on the built program.
- Pacing, and keeping up with 8,000 frames a second (test/frame_rate.sh).
- That an output line fits its fixed buffer, which is also checked at run time.

Reading standard input and writing standard output are outside the proof about the heap. They reuse
their buffers, and a count by hand showed no more allocations for a file of 480,000 frames than for
one of 48,000.
