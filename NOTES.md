# Notes

## Open questions about the spec
None.

## Rules that must always hold
1. A configuration whose assured rates, with any ranging window, add up to more than the capacity is
   refused before the first frame, even if no ranging frame would come.
2. Every terminal gets the lesser of its request and its assured rate, whatever the others ask for.
3. No terminal is granted more than it asked for, or more than its maximum.
4. The grants in a frame never add up to more than its capacity, and no unit is left unused while a
   terminal could take it.
5. The surplus is shared exactly as handing out one unit at a time, by weight and then lowest id,
   would share it.
6. Turning a frame's reports into grants never touches the heap.
7. No line of reports can crash or hang a replay.
8. No unit of a ranging window is ever granted. With `ranging WINDOW every INTERVAL`, a frame whose
   number is a multiple of the interval has the capacity less the window, and every other frame has
   the whole capacity. Idle frames count.

With `--queues`, those hold with a terminal's whole queue as its request, and so do these.

9. No unit is lost uncounted or counted twice. For each terminal, after every frame,
   arrived = granted + dropped + expired + queued.
10. No queue exceeds its buffer.
11. No unit is granted after its deadline, or ahead of an older one in its queue.
12. Memory doesn't grow with the replay's length.

This holds with or without `--queues`.

13. If a recording's file only grows or only shrinks, every frame is from a whole line of it, and
    any summary covers exactly what was there to read at the start. README.md says what that needs
    of the system.

## Other rules
- Surplus is shared in proportion to weight. Each unit goes to the terminal with the highest
  weight / (surplus units it has in this frame + 1), and a tie goes to the lowest id.
- A terminal is starved in a frame if it got less than both its request and its maximum. It's capped
  if it got its maximum and had asked for more. It can't be both in one frame.
- Credit toward a unit doesn't carry over, so the same terminal wins the same tie in every frame. A
  request that isn't met only carries over with `--queues`.
- Units are dropped before the frame's grant makes room for them, and expire after it. So a unit can
  still be granted in the frame where its wait reaches the deadline.
- A terminal with no `deadline` has one of 1000 frames, so no unit waits for ever.
- A configuration is also refused if it lists an id twice, has no capacity or two, or gives a
  terminal an assured rate above its maximum. It may have no terminals.
- The message for a configuration that's too long, from a file or a pipe, has "1048576".
- A terminal's fields come in the order shown, and all but `buffer` and `deadline` are required.
  Those two are checked even without `--queues`, and the message for a bad value names its field.
- A configuration may have one `ranging` line, anywhere. Its window is from 0 to 4294967295 units,
  and its interval from 1 to 4294967295 frames. A bad value, a malformed or second line, or a window
  that doesn't fit is refused with a message that has the word "ranging".
- A ranging window's units aren't counted in `unused`. A terminal that the smaller frame holds back
  is starved. With `--queues`, units arrive, wait and expire in a ranging frame as in any other.
- `#` starts a comment in the configuration, but not in the frames, so a frame's number is always
  its line number.
- Outside a comment, a lone CR in the configuration is a space. Only LFs count toward line numbers.
- The message for a CR that would hide text has "carriage return", and the one for bytes that aren't
  UTF-8 has "UTF-8". Both give the line's number. If several lines are bad, the first is reported.
- Only LF or CR LF ends a line of reports, and a lone CR is a space. A last line needs no ending.
- If the start of standard input has already been read, as by a script that skips a header, the
  replay takes only the rest, a line at a time. The first line of that is frame 1, and ranging
  frames are counted from there.
- Reports may come in any order. Output lists terminals in order of id.
- A frame is bad if its line is too long, or if a report is malformed, names an unknown terminal, or
  is a terminal's second. The run stops there. Earlier frames have been printed, and there's no
  summary.
- Whenever a replay stops because its file shrank or grew, the message says that the recording
  "changed" during the replay.
- A period is a whole number of microseconds.
- A paced frame is due a whole number of periods after the first, and is never written early. If
  input or output stalls, the overdue frames follow at once, and none is dropped.
- When a large file is replayed unpaced, output comes in pieces that may end partway through a line.
  The run ends on a whole line, even at a bad frame, unless it's killed or its output fails.
