// Replays a file on several cores.
//
// The file is cut into blocks, which are dealt out to the cores in rotation. Each core reads,
// schedules and writes its own blocks, so their bytes stay in its cache. The cores take turns only
// to hand something on to the next block, and to write.
import cores
import io
import ./block_plan { BlockBytes, Plan }
import ./frame_line
import ./handover { InputSoFar, OutputSoFar }
import ./ledger { BadFrame }
import ./line_ends
import ./replay { Replay }
import ./turns { Turn }

locked port NumberingTurn = Turn
locked port TrimmingTurn = Turn
locked port WritingTurn = Turn
locked port Progress = InputSoFar
locked port Leftover = OutputSoFar

// Writes the grants and the summary for the file's first `size` bytes. After a failure, the frames
// before it have been written.
pub fn run(file: io.File, size: Size, start: Replay, plan: Plan) fails BadFrame | io.Error {
  block_count = size.ceil_div(plan.block_bytes)
  core_count = min(plan.cores, block_count)
  with NumberingTurn = Turn(), TrimmingTurn = Turn(), WritingTurn = Turn() {
    with Progress = InputSoFar(start), Leftover = OutputSoFar() {
      cores.each(core_count, core => {
        var worker = Worker(start, plan)
        for block in core..block_count by core_count { worker.replay_block(file, size, block) }
        Progress.add_tallies(worker.run)
      }) catch turns.Canceled(_) {
        fail file.error(:canceled)
      }

      io.with_stdout(print => print(Progress.summary()))
    }
  }
}

// One buffer has a block's input and its output. It begins with `plan.write_unit` bytes of room for
// what the block before left unwritten. The output follows, up to `output_end`, and grows over the
// part of the input that has been used. If it catches up with the rest, it's written in parts.
type Worker {
  plan: Plan,
  run: Replay,
  buffer: List<u8>,
  input_start: Size,
  output_end: Size,
  line_ends: List<u32> = [],
  first_line: List<u8> = [],
}
  claim @input_start >= @plan.write_unit + frame_line.max_bytes

fn Worker.new(run: Replay, plan: Plan) -> Worker {
  input_start = plan.write_unit + frame_line.max_bytes + plan.growth_bytes
  buffer = List.filled(input_start + plan.block_bytes, u8(0))
  Worker { plan, run, buffer, input_start, output_end: plan.write_unit }
}

fn Worker.replay_block(edit self, file: io.File, file_size: Size, block: Size) {
  proved require @output_end == @plan.write_unit
  claim if succeeds { @output_end == @plan.write_unit }

  at = block * @plan.block_bytes
  size = min(@plan.block_bytes, file_size - at)
  is_last = at + size == file_size
  {
    if file.read_at(at, edit @buffer[@input_start..][..size]) < size { fail file.error(:changed) }
    @run_frames(block, size, is_last)
  } catch e {
    // A failure waits for its turn and keeps it, so the earliest in the file is the one reported.
    @write_output(block, 1, ends_turn: false)
    fail e
  }

  @write_output(block, if is_last { 1 } else { @plan.write_unit }, ends_turn: true)
}

fn Worker.run_frames(edit self, block: Size, size: Size, is_last: Bool) {
  proved require @output_end == @plan.write_unit

  input = @buffer[@input_start..][..size]
  line_ends.find(input, edit @line_ends)
  first_bytes = if @line_ends.first() is some(end) { end + 1 } else { size }
  rest = if @line_ends.last() is some(end) { input[end + 1..] } else { input }

  // The file's last line needn't have an ending.
  if is_last and not rest.is_empty() { @line_ends.push(u32(size)) }

  turns.wait(NumberingTurn, block, @plan.looks_before_sleep)
  Progress.check_length(first_bytes, @plan.max_line_bytes)
  earlier = Progress.add_block(@line_ends.size, rest, edit @first_line)
  NumberingTurn.pass()
  @run.resume_after(earlier)

  first_end = @line_ends.first() else return
  @first_line.extend(input[..first_end])
  first = if earlier == 0 { without_byte_order_mark(@first_line) } else { @first_line[..] }
  @output_end += @run.run_frame(first, edit @buffer[@output_end..@input_start])

  for i in 1..@line_ends.size {
    (start, end) = (@input_start + @line_ends[i - 1] + 1, @input_start + @line_ends[i])
    if start - @output_end < frame_line.max_bytes {
      @write_output(block, @plan.write_unit, ends_turn: false)
    }

    @output_end += @run.run_frame(@buffer[start..end], edit @buffer[@output_end..start])
  }
}

// Trimming has a turn of its own, so that its copying goes on while the block before is written.
fn Worker.write_output(edit self, block: Size, unit: BlockBytes, ends_turn: Bool) {
  claim @output_end == @plan.write_unit and @input_start == old @input_start

  end = replace(edit @output_end, @plan.write_unit)
  turns.wait(TrimmingTurn, block, @plan.looks_before_sleep)
  (from, to) = Leftover.trim(edit @buffer[..end], @plan.write_unit, unit)
  if ends_turn { TrimmingTurn.pass() }

  turns.wait(WritingTurn, block, @plan.looks_before_sleep)
  io.with_stdout(print => print(@buffer[from..to]))
  if ends_turn { WritingTurn.pass() }
}

// Blocks are read as raw bytes. A replay by lines needn't do this, as its io.Reader drops the mark.
fn without_byte_order_mark(line: [u8]) -> [u8] { line.strip_prefix("\u{feff}") else line }
