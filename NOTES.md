# Notes

## Open questions about the spec
- **What does "by weight and then lowest id" mean?** It's read here as sharing in proportion to
  weight. Each surplus unit goes to the terminal with the highest weight / (surplus units it has in
  this frame + 1), and a tie goes to the lowest id. It could also mean strict priority, where the
  heaviest terminal takes all that it wants first. That wasn't chosen, since the spec says that the
  surplus is shared, and under strict priority one of two equal terminals could take all of it.
- **When is a terminal starved, and when capped?** Here it's starved in a frame if it got less than
  both its request and its maximum, because the frame was full. It's capped if it got its maximum
  and had asked for more. It can't be both in one frame.
- **What's the real frame rate?** The network is invented, so a frame is taken to last 125 µs, as in
  GPON, and an option changes that.
- **How long can a line of reports be?** The spec sets no limit, but rule 7 needs one, so it's
  1 MiB. The longest line without padding is under 3 KB. Allowing any length would take a parser
  that reads a line in pieces.
- **Is a last line with no ending a frame?** It is here. So if a recording is cut off in the middle
  of `2:250`, its last frame has a request for 2 or 25 units, and the run succeeds. Refusing such a
  line would catch that, but would also refuse a whole file that just lacks its last line ending.
- **Can a carriage return alone end a line?** Here it's a space, and only LF or CR LF ends a line.
  So frames that only have a CR between them are read as one, which is refused only if a terminal
  reports twice in it. A CR within a line could be refused instead.

## Rules that must always hold
1. A configuration whose assured rates add up to more than the capacity is refused before the first
   frame.
2. Every terminal gets the lesser of its request and its assured rate, whatever the others ask for.
3. No terminal is granted more than it asked for, or more than its maximum.
4. The grants in a frame never add up to more than its capacity, and no unit is left unused while a
   terminal could take it.
5. The surplus is shared exactly as handing out one unit at a time, by weight and then lowest id,
   would share it.
6. Turning a frame's reports into grants never touches the heap.
7. No line of reports can crash or hang a replay.

## Other rules
- Each frame stands alone. A request that isn't met, and credit toward a unit, don't carry over, so
  the same terminal wins the same tie in every frame.
- A configuration is also refused if it lists an id twice, has no capacity or two, or gives a
  terminal an assured rate above its maximum. It may have no terminals.
- A terminal's fields come in the order shown, and all are required. `#` starts a comment in the
  configuration, but not in the frames, so a frame's number is always its line number.
- If the start of standard input has already been read, as by a script that skips a header, the
  replay takes only the rest, a line at a time. The first line of that is frame 1.
- Reports may come in any order. Output lists terminals in order of id.
- A frame is bad if its line is too long, or if a report is malformed, names an unknown terminal, or
  is a terminal's second. The run stops there. Earlier frames have been printed, and there's no
  summary.
- A file is replayed up to the size that it had at the start, even if it's still growing.
- A period is a whole number of microseconds.
- A paced frame is due a whole number of periods after the first, and is never written early. If
  input or output stalls, the overdue frames follow at once, and none is dropped.
- When a large file is replayed unpaced, output comes in pieces that may end partway through a line.
  The run ends on a whole line, even at a bad frame, unless it's killed or its output fails.
