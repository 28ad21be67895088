# Per-frame grant engine

This program replays recorded traffic through the upstream scheduler of a passive optical network,
so that an engineer can see what a configuration would do before changing the live scheduler.

In such a network, each subscriber has a device called a *terminal*, and all the terminals take
turns to send on one fiber. Time is cut into *frames*, 8,000 to a second, and each frame has room
for a fixed number of units of data, which is its *capacity*. For each frame, a terminal reports how
many units it would like to send. That's its *request*, and the scheduler answers with a *grant* of
how many it may send.

## Replaying a recording

Build the program, and run it with a configuration file and a recording on standard input.

    stet build -o tmp/grants
    tmp/grants examples/pon.conf < examples/frames.txt

The configuration gives the capacity, and a line for each terminal that begins with its id. A
terminal's *assured rate* is how many units it can count on in every frame, and its *maximum* is the
most that it's ever granted in one. Its *weight* sets its share of what the assured rates leave. A
comment runs from `#` to the end of its line.

    # The capacity and the rates are in grant units per frame.
    capacity 100
    terminal 1 assured 30 maximum 50 weight 1
    terminal 2 assured 10 maximum 90 weight 3
    terminal 7 assured 0 maximum 100 weight 1

Each line of the recording is one frame's reports, which are written as `ID:UNITS`. A terminal that
doesn't report requests nothing, so an empty line is an idle frame.

    1:80 2:20 7:5

    1:99 2:99 7:99

The program prints a line for each frame, and then a summary.

    frame=1 grants=1:50,2:20,7:5 unused=25 starved= capped=1
    frame=2 grants=1:0,2:0,7:0 unused=100 starved= capped=
    frame=3 grants=1:42,2:46,7:12 unused=0 starved=1,2,7 capped=
    summary frames=3
    summary terminal=1 starved=1 capped=1
    summary terminal=2 starved=1 capped=0
    summary terminal=7 starved=1 capped=0

A terminal is *starved* in a frame if it got less than both its request and its maximum, because the
frame was full. It's *capped* if it got its maximum and had asked for more. A frame's line lists the
ids of those terminals, and the summary counts the frames in which each was starved or capped.

The program exits with 1 for a bad frame, and with 2 for a bad option, a configuration that's
refused, input that can't be read or output that can't be written. Lost output gives 2 even if
there's a bad frame too.

## How a frame is shared

First, every terminal gets the lesser of its request and its assured rate. There's always room for
that, since a configuration is refused if its assured rates add up to more than the capacity.

What's left is the *surplus*. It's shared as if it were handed out one unit at a time, among the
terminals that have reached neither their request nor their maximum. Each unit goes to the one with
the highest weight / (surplus units it has in this frame + 1), and a tie goes to the lowest id.

In frame 3 above, the assured rates take 40 units. The weights of 1, 3 and 1 split the other 60 into
12, 36 and 12.

Each frame is shared afresh. No credit toward a unit carries over, so the same terminal wins the
same tie every time. A request that isn't met only carries over with `--queues`.

## Pacing

A replay runs as fast as it can. With `--pace` it writes a frame every 125 µs, as the real network
would, or at another `--period`.

    tmp/grants --pace --period 500ms examples/pon.conf < examples/frames.txt

## Ranging

The configuration may have one `ranging` line, anywhere in it, which keeps part of some frames quiet
so that new terminals can announce themselves. `ranging 40 every 8000` keeps a *window* of 40 units
back in frames 8000, 16000 and so on, counting idle frames. The 8000 is its *interval*.

    capacity 100
    ranging 40 every 2
    terminal 1 assured 30 maximum 50 weight 1
    terminal 2 assured 10 maximum 90 weight 3

That configuration is examples/ranging.conf. In a ranging frame the terminals share what's left by
the usual rules, with or without `--queues`. The window's units aren't counted in `unused`.

    printf '1:99 2:99\n1:99 2:99\n\n\n' | tmp/grants examples/ranging.conf

    frame=1 grants=1:45,2:55 unused=0 starved=1,2 capped=
    frame=2 grants=1:35,2:25 unused=0 starved=1,2 capped=
    frame=3 grants=1:0,2:0 unused=100 starved= capped=
    frame=4 grants=1:0,2:0 unused=60 starved= capped=
    summary frames=4
    summary terminal=1 starved=2 capped=0
    summary terminal=2 starved=2 capped=0

Assured rates are met in ranging frames too. So the configuration is refused if they and the window
add up to more than the capacity.

## Queues

With `--queues`, a report gives the units that newly arrived at a terminal, and those that aren't
granted wait in its queue. A terminal's line may end with `buffer N`, `deadline N` or both, in that
order. The *buffer* is how many units its queue can hold, and defaults to 4294967295. The *deadline*
is how many frames a unit may wait, and defaults to 1000.

    capacity 100
    terminal 1 assured 3 maximum 3 weight 1 buffer 12 deadline 2
    terminal 2 assured 0 maximum 5 weight 1 deadline 0

Every frame takes these four steps, even if it's idle or has a ranging window.

1. Arrivals join the back of the queue, as many as fit in the buffer. The rest are *dropped*.
2. Each terminal requests its whole queue, and gets its grant by the usual rules.
3. The grant takes the oldest units. A unit's *wait* is the number of frames since it arrived.
4. Units still queued whose wait has reached the deadline *expire*.

That configuration is examples/queues.conf. A frame's line ends with what's left in each queue, and
what was lost in that frame.

    printf '1:11 2:9\n1:2\n1:6 2:5\n' | tmp/grants --queues examples/queues.conf

    frame=1 grants=1:3,2:5 unused=92 starved= capped=1,2 queued=1:8,2:0 dropped= expired=2:4
    frame=2 grants=1:3,2:0 unused=97 starved= capped=1 queued=1:7,2:0 dropped= expired=
    frame=3 grants=1:3,2:5 unused=92 starved= capped=1 queued=1:7,2:0 dropped=1:1 expired=1:2
    summary frames=3 arrived=33 granted=19 dropped=1 expired=6 queued=7
    summary terminal=1 starved=0 capped=3 arrived=19 granted=9 dropped=1 expired=2 queued=7 peak=12 mean_wait=1.00 max_wait=2
    summary terminal=2 starved=0 capped=1 arrived=14 granted=10 dropped=0 expired=4 queued=0 peak=9 mean_wait=0.00 max_wait=0

In the summary, `arrived` includes dropped units, `queued` is what's left when the input ends, and
`peak` is the largest request. `mean_wait` and `max_wait` cover granted units only, and are `none`
if there weren't any. The mean is per unit, to two decimals, and a half rounds up.

## Limits

### Sizes and numbers

- A network can have up to 128 terminals.
- Ids, the capacity, rates, requests, buffers and the ranging window are whole numbers from 0 to
  4294967295. The ranging interval is from 1 to 4294967295, a weight is from 1 to 65535, and a
  deadline is from 0 to 1000.
- A configuration can have up to 1048576 bytes (1 MiB). So can a line of the recording, with its
  ending.

### The configuration's text

- The configuration has to be UTF-8, except in its comments.
- A comment runs to the next LF, but an editor may show a lone CR as the end of a line. So the
  configuration is refused if a CR in a comment is followed by anything but spaces, tabs and CRs.

### Shares over time

Since no credit carries over, a light terminal can get no surplus for a whole replay, even with
`--queues`. If each frame has a surplus of 2 units, a terminal of weight 2 that always wants both
leaves none for a terminal of weight 1 with a higher id.

### A recording that's incomplete or changes

- A half-written last line is replayed as it stands, so `2:250` cut to `2:2` requests 2 units.
- A pipe whose writer dies looks like the end of the recording, so a script should use `pipefail`.
- A file is replayed up to the size that it had at the start, even if it's still growing. If it's
  cut short before it has all been read, the replay ends with exit 2 and no summary, and says that
  the recording changed. Every frame until then is from a whole line.
- A file that's overwritten, or is cut and then grows back past the place being read, can give a mix
  of the old and the new.

If a script has read a header first, or the file is opened with `<>`, the replay still keeps to the
file's starting size. But it then needs /dev/stdin for that size, and Linux's /proc/self/fdinfo/0
for how much has been read.

- Without /proc/self/fdinfo/0, or if the file was empty, the place to stop can't be known. A file
  that grows then ends with exit 2 and no summary too, before any added frame.
- Where /dev/stdin can't be looked up, as on Linux with no /proc, such a file can't be told from a
  pipe. It's read to its end, and no change is noticed.

## Speed

On four cores of a Xeon server, one minute of busy-hour traffic from 128 terminals (480,000 frames,
375 MB) is replayed from a file to a file in about 0.25 s and 4.3 MB. It takes 0.8 s on one core,
and 1 s from a pipe. slow/busy_hour.py makes that load and times it. A ranging window makes no
measurable difference to the time.

A whole, unpaced file of over 256 KB is replayed in blocks on up to eight cores, or as many as
`STET_CORES` allows. Other input goes a line at a time, and src/recording.stet makes that choice.
There are also two versions of the per-frame code, which give the same output.

- **The vector code** (src/vector_*.stet) takes about 1 µs a frame. It's used if the capacity and
  every id are below 65535, the weights add up to at most 65535, and their least common multiple is
  at most 32767. It passes a line to the general parser unless its reports are in order of id, one
  space apart, with at most five digits in a number.
- **The general code** serves every other network, and takes about 7 µs a frame, or 17 µs with the
  longest numbers.

With `--queues` each frame depends on the one before, so a replay always takes a line at a time, on
one core, with the general code. For 128 terminals that's about 18 µs a frame in the busy hour, or
30 to 45 µs with the longest numbers, in 3 MB. slow/long_queues.py checks a minute of the latter.

## What's proved

`stet prove` shows that the statements in this section hold for every input.

No frame is scheduled under a configuration whose assured rates, with any ranging window, add up to
more than its capacity (src/network.stet).

These are proved of `Replay.run_frame` in src/replay.stet, which turns a line of reports into a line
of output in every replay without `--queues`. They hold for every network and every line, for both
the vector code and the general code, and whatever lines came before. Reading the configuration,
cutting the input into lines, printing and the summary are only tested.

- Every terminal gets at least the lesser of its request and its assured rate, and no more than its
  request or its maximum.
- A frame's grants never add up to more than its capacity, and they fill it unless every terminal
  has reached its request or its maximum.
- No unit of a ranging window is granted or counted as unused. A frame whose number is a multiple of
  the interval has the capacity less the window, and every other frame has the whole capacity. When
  several cores share a file, that each frame gets the right number is only tested.
- The surplus is shared exactly as the one-unit-at-a-time loop in src/plain.stet shares it. No
  terminal is passed over for a unit that was due to it by weight and id.
- A line that has been read is accepted if and only if it's made of `ID:UNITS` reports from known
  terminals, with none from the same terminal twice. Each terminal then requests what it reported,
  or nothing.
- The line of output has just those grants, the unused units, and the terminals that are starved or
  capped. Each of those terminals' counts goes up by one, and no other does.
- There's always room in memory for the whole line of output.
- Turning a line of reports into its output never allocates or frees memory, and always ends. It
  can't crash, unless a count of frames passes 2^63 - 1.

With `--queues`, `QueueReplay.run_frame` in src/queue_replay.stet does that job. The same is proved
of it, with a terminal's whole queue as its request, and so are these.

- Each queue starts empty, and in each frame does just what the four steps above would do to a list
  of single units. That covers what's dropped and what expires, the peak, and the sum and the
  longest of the granted units' waits (`Queue.follows` in src/queue.stet).
- For each terminal, after every frame, arrived = granted + dropped + expired + queued, and none of
  those totals can overflow.
- No queue exceeds its buffer. No unit is granted after its deadline, or ahead of an older one.
- The line's `queued`, `dropped` and `expired` fields have just those amounts.
- A bad frame changes no queue.

## What's only tested

The proofs stop at one line in and one line out. The statements below are only tried on examples and
generated inputs, by `stet test --scripts`.

- The configuration's text is read as the right numbers, whatever bytes its comments hold, and no
  comment hides a line.
- The input is cut into the right lines, even if some of it has been read already, and each frame's
  line is printed once and in order.
- A recording that grows or is cut short is treated as "Limits" says. test/changing_file.py changes
  one under the built program, with and without a header, `<>`, `--queues` and `--pace`. A system
  without /proc/self/fdinfo/0 is only simulated.
- A line or a configuration of over 1 MiB is refused before it can take much memory
  (test/long_lines.py and test/long_config.py).
- Several cores number and write the frames as one would, and stop at the first bad frame. The tests
  race the cores in a simulation, and test/large_file.py runs them on the built program, with and
  without a ranging window.
- The summary is right, and so is the reason that's given for a bad frame. The whole output is
  compared with a separate model's, and test/limits.py checks it for 128 terminals and the largest
  numbers. test/queues.py does so with `--queues`, from a large file and from a pipe, paced and
  unpaced.
- The exit codes are right, even when output is lost partway (test/lost_output.py).
- Reading and writing use the heap no more for a long replay than for a short one, from a pipe,
  paced, in blocks, after a header or with queues. test/heap.py counts the program's calls, and not
  those that Stet's runtime makes for itself. It's skipped if Valgrind isn't installed.
- Ordinary networks and lines do get the vector code.
- Paced frames come on time, and both versions of the code and `--queues` keep up with 8,000 frames
  a second (test/frame_rate.sh).

Other indexes and sums in the code that reads and writes are checked at run time.
