# Notes

## Rules that must always hold
1. A configuration whose assured rates, with any ranging window, add up to more than the capacity is
   refused before the first frame, even if no ranging frame would come.
2. Every terminal gets the lesser of its request and its assured rate, whatever the others ask for.
3. No terminal is granted more than it asked for, or more than its maximum.
4. The grants in a frame never add up to more than its capacity, and no unit is left unused while a
   terminal could take it.
5. The surplus is shared exactly as handing out one unit at a time, by weight and then lowest id,
   would share it.
6. Turning a frame's reports into grants never touches the heap.
7. No line of reports can crash or hang a replay.
8. No unit of a ranging window is ever granted. With `ranging WINDOW every INTERVAL`, a frame whose
   number is a multiple of the interval has the capacity less the window, and every other frame has
   the whole capacity. Idle frames count.
9. Memory doesn't grow with the replay's length.
10. If a recording's file only grows or only shrinks, every frame is from a whole line of it, and
    any summary covers exactly what was there to read at the start. A replay that stops for such a
    change says that the recording "changed". README.md gives the limits of this rule.

With `--queues`, those hold with a terminal's whole queue as its request, and so do these.

11. No unit is lost uncounted or counted twice. For each terminal, after every frame,
    arrived = granted + dropped + expired + queued.
12. No queue exceeds its buffer.
13. No unit is granted after its deadline, or ahead of an older one in its queue.

## Other rules
- A configuration is also refused if it lists an id twice, has no capacity or two, has two `ranging`
  lines, or gives a terminal an assured rate above its maximum. It may have no terminals.
- A terminal's fields come in the order that README.md shows, and all but `buffer` and `deadline`
  are required. Those two are checked even without `--queues`.
- The message for a configuration that's refused gives the number of its first bad line, if it has
  one. It contains "buffer" or "deadline" for a bad value of that field, "ranging" for a bad or
  second `ranging` line or a window that doesn't fit, "carriage return" for a CR that would hide
  text, "UTF-8" for bytes that aren't UTF-8, and "1048576" for a file or a pipe that's too long.
- Only LF or CR LF ends a line, in the configuration or the recording, and a last line needs no
  ending. Outside a comment, a lone CR is a space. A byte order mark at the start is skipped.
- A recording has no comments, so a frame's number is always its line number.
- If the start of standard input has already been read, as by a script that skips a header, the
  replay takes only the rest, a line at a time. The first line of that is frame 1, and ranging
  frames are counted from there.
- Reports may come in any order. Output lists terminals in order of id.
- A frame is bad if its line is too long, or if a report is malformed, names an unknown terminal, or
  is a terminal's second. The run stops there. Earlier frames have been printed, and there's no
  summary.
- A period is a whole number of microseconds. A paced frame is due a whole number of periods after
  the first, and is never written early. If input or output stalls, the overdue frames follow at
  once, and none is dropped.
- When a large file is replayed unpaced, output comes in pieces that may end partway through a line.
  The run ends on a whole line, even at a bad frame, unless it's killed or its output fails.
