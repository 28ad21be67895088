# Reviews

## 2027-01-07, of 0ddeba3

One bug was found, in how a file that changes during a replay is read. No wrong grant, queue or
summary was found for input that stays as it is.

### Bug: once a header has been skipped, the replay doesn't keep to the file's starting size

    { echo header; yes '1:80 2:250' | head -200000; } > rec
    { read -r h; tmp/grants examples/pon.conf; echo "exit $?" >&2; } < rec |
      { sleep 1; CHANGE; tail -n 5; }

NOTES.md allows a script to skip a header, and says that "a file is replayed up to the size that it
had at the start, even if it's still growing". So the right answer is 200,000 frames that each
request `1:80 2:250`, or exit 2 if they can't all be read. The program gives just that if the file
has no header and nothing has read from it. With the header:

- **The file is cut short**, as by log rotation. CHANGE is `: > rec`. The program exits with 0 and no
  message, after `summary frames=1862`. Its last frame, `frame=1862 grants=1:50,2:25,7:0 unused=25
  starved= capped=1`, answers a request for 25 units that the recording never had.
- **The file grows.** CHANGE is `printf '1:80 2:250\n2:2' >> rec`. The program replays both new
  lines, the half-written one too, and exits with 0 after `summary frames=200002`.

A skipped header has the same effect with `--queues` and with `--pace`. So does standard input that's
open for writing too (`<> rec`), with no header.

### For the owner to decide

Each of these was seen, and none breaks a written rule.

- A recording that's still being written can end in half a line at the start of the replay. `2:250`
  cut to `2:2` is replayed as 2 units, with exit 0. That follows from the settled rule that a last
  line needs no ending, as `1:5\r2:7\r` being one frame follows from the one on a lone CR.
- A recording that's overwritten in place with one as long gives a mix of the two, with exit 0: in
  one run, 25,973 frames of the old and 174,027 of the new. Replacing it by a rename is safe.
- A window that fits the capacity but cuts into the assured rates is refused, even if its first
  ranging frame would never come. The ticket doesn't list that refusal. It's NOTES.md's open question.
- After its input stalls, `--pace` writes all the overdue frames at once, as NOTES.md says. That
  could flood a reader that relies on the rate.
- When a file is cut short and the program does notice, it only says "standard input: it's busy".

### What was tried

- 13,500 random networks and recordings against a separate model, each from a pipe, paced, and from
  a file on one core and on several. They had up to 128 terminals, ties, numbers at the 16-bit and
  32-bit edges, ranging windows, queues, CR LF, byte-order marks, lines across blocks and damaged
  lines. The only difference was harmless: input of just a byte-order mark is one idle frame.
- Bad `ranging` lines, odd periods, lines at the 1 MiB limit, closed streams, a folder as input, a
  configuration through a link or a pipe, and the program's output fed or appended to its input.
- Files that grow, shrink, or are renamed over or rewritten during a replay.
- A minute of the busy hour with a window. It gave the same output on 1, 4 and 8 cores, from a pipe,
  and when the reader, the writer or the program was stopped for 75 s. The times agree with
  README.md, and paced frames kept to 8,000 a second.

## 2027-01-07, of 77673e7

No new bug was found. This review looked where the one above didn't. The code hasn't changed since
then, so its bug is still open.

### For the owner to decide

Each of these was seen, and none breaks a written rule.

- In the configuration, a comment runs on past a lone CR, and hides what looks like the next line.
  With `capacity 100 # units\rranging 40 every 1\n` there's no window: an idle frame shows
  `unused=100`, with exit 0. Without the comment, that file is refused. NOTES.md only says what a
  lone CR means in the reports.
- A configuration has to be UTF-8, even in its comments. `# 125 µs` saved as Latin-1 is refused with
  "it isn't UTF-8 text" and no line number. Neither README.md nor NOTES.md gives that rule.
- A writer that dies looks like the end of the recording. A truncated archive, in
  `zcat rec.gz | tmp/grants examples/pon.conf`, gave 91,779 of 200,000 frames, the last from half a
  line, and a summary. Only `zcat` complained, so without `pipefail` the exit code is 0. A complete
  last line is all that the program could check, and that's the first question in the review above.
- Since credit doesn't carry over, a light terminal can get nothing for a whole replay. Take a
  capacity of 2, no assured rates, weights of 2 and 1, and `1:2 2:1` in each of 8,000 frames. With
  `--queues`, terminal 2 is granted none of its 8,000 units. That's what NOTES.md's rule gives, and
  the summary does show it as starved, but the shares aren't in proportion to weight over time.

### What was tried

- A recording of 4,294,967,297 frames, over 4 GiB, with `ranging 40 every 4294967295`. The frames
  around that window and the summary were right.
- 1,200 random cases against a new model, with no difference. Half had queues for 999 to 5,000
  frames, mostly with deadlines of 500 to 1000. The others had up to 128 terminals, and also ran on
  Valgrind's processor, which has no AVX-512.
- Sockets, terminals and non-blocking pipes as input and output, a connection reset in mid-line, a
  limit on the output's size, output that's appended or shared with standard error, and signals.
  Each gave the whole output, or the start of it and a failing exit code. So did a small stack, and a
  limit of 4 to 10 open files, though with too few the runtime exits with 102 and not 2.
- 40 replays of an uncached file, each stopped just after its start for over five minutes. Also 16
  replays at once, and eight cores' work on one. All gave the same output.
- Loads chosen to be slow: long shuffled reports, many different weights, one very heavy terminal,
  and files whose middle is unlike the rest. The worst took 36 µs a frame. Paced frames, with and
  without queues, kept within 0.1 ms of their schedule 99 times in 100. Memory stayed at 2.4 MB over
  60 million frames from a pipe.
- Odd configurations and options: leading zeros, fields out of order, stray byte-order marks, no
  terminals, repeated options, and the recording and the configuration swapped.
