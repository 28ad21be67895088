// Replays a file on several cores.
//
// The file is cut into blocks, which are dealt out to the cores in rotation. Each core reads,
// schedules and writes its own blocks, so their bytes stay in its cache. The cores take turns only
// to hand something on to the next block, and to write.
import cores
import io
import masks
import ./frame_line
import ./ledger { BadFrame }
import ./replay { Replay }
import ./reports
import ./turns { Turn }

pub type BlockBytes = Int where 1 <= it <= 1 << 30

pub data Plan {
  cores: Int where 1 <= it <= 256,
  block_bytes: BlockBytes = 256 * 1024,

  // How much longer than its input a block's output can be, without being written in parts.
  growth_bytes: Size = 88 * 1024,

  // Writes end at multiples of this. A file then gets large pages, which are quicker to fill.
  write_unit: BlockBytes = 64 * 1024,

  // A turn usually comes sooner than a sleeping core could be woken.
  looks_before_sleep: Size = 20_000,

  // A block is no longer than this, so only a line that spans blocks can be too long.
  max_line_bytes: Size = reports.max_line_bytes,
} where block_bytes <= max_line_bytes

const sample_bytes = 16 * 1024
const min_block_bytes = 32 * 1024

// Shrinks the blocks if the output is likely to outgrow them, as it does with few reports in each
// frame. A core that writes in parts has to wait for its turn to go on, so they'd work one by one.
pub fn Plan.fitted_to(self, sample: [u8], start: Replay) -> Plan {
  var trial = copy start, out = [u8(0); frame_line.max_bytes], output_bytes = 0
  for line in sample.split('\n') {
    // The lines at the sample's ends are cut off, and a bad frame is reported when it's reached.
    output_bytes += trial.run_frame(line, edit out) catch _ { 0 }
  }

  if sample.is_empty() or output_bytes == 0 { return self }

  room = @block_bytes + @growth_bytes
  fitting = room * sample.size / (output_bytes + output_bytes / 8)
  block_bytes = min(@block_bytes, max(fitting, min_block_bytes))
  Plan { ..self, block_bytes, growth_bytes: room - block_bytes }
}

// Returns some bytes from the middle of the file. If they can't be read, the replay reports that.
pub fn sample_of(file: io.File, size: Size) -> List<u8> {
  (file.read_exact(size / 2, min(sample_bytes, size / 2)) catch _ { none }) else []
}

locked port NumberingTurn = Turn
locked port TrimmingTurn = Turn
locked port WritingTurn = Turn
locked port Progress = InputSoFar
locked port Leftover = OutputSoFar

// Writes the grants and the summary for the file's first `size` bytes. After a failure, the frames
// before it have been written.
pub fn run(file: io.File, size: Size, start: Replay, plan: Plan) fails BadFrame | io.Error {
  block_count = size.ceil_div(plan.block_bytes)
  core_count = min(plan.cores, block_count)
  with NumberingTurn = Turn(), TrimmingTurn = Turn(), WritingTurn = Turn() {
    with Progress = InputSoFar { total: start }, Leftover = OutputSoFar {} {
      cores.each(core_count, core => {
        var worker = Worker(start, plan)
        for block in core..block_count by core_count { worker.replay_block(file, size, block) }
        Progress.add_tallies(worker.run)
      }) catch turns.Canceled(_) {
        fail file.error(:canceled)
      }

      io.with_stdout(print => print(Progress.summary()))
    }
  }
}

port type InputSoFar { total: Replay, frames: Int = 0, unfinished_line: List<u8> = [] }

// Fails if the unfinished line would be too long with `more_bytes` from the next block.
pub fn InputSoFar.check_length(self, more_bytes: Size, max_line_bytes: Size) fails BadFrame {
  if @unfinished_line.size + more_bytes > max_line_bytes {
    fail BadFrame { number: @frames + 1, report: :line_too_long }
  }
}

// Takes in a block that has `frames` line ends, followed by `rest`. Puts the beginning of its first
// line in `line`, and returns the number of frames before it.
pub fn InputSoFar.add_block(edit self, frames: Int, rest: [u8], edit line: List<u8>) -> Int {
  line.clear()
  if frames > 0 { swap(edit line, edit @unfinished_line) }
  @unfinished_line.extend(rest)
  replace(edit @frames, @frames + frames)
}

pub fn InputSoFar.add_tallies(edit self, part: Replay) { @total.add_tallies(part) }

pub fn InputSoFar.summary(self) -> Text { @total.summary() }

port type OutputSoFar { unwritten: List<u8> = [] }

// Copies what's unwritten into the room before `start`, and keeps what follows the last whole unit.
// Returns the range of `output` to write.
pub fn OutputSoFar.trim(
  edit self,
  edit output: [u8],
  start: Size,
  unit: BlockBytes,
) -> (Size, Size) {
  from = start - @unwritten.size
  to = output.size - (output.size - from) % unit
  output[from..start].copy_from(@unwritten)
  @unwritten.clear()
  @unwritten.extend(output[to..])
  (from, to)
}

// One buffer has a block's input and its output. It begins with `plan.write_unit` bytes of room for
// what the block before left unwritten. The output follows, up to `output_end`, and grows over the
// part of the input that has been used. If it catches up with the rest, it's written in parts.
type Worker {
  plan: Plan,
  run: Replay,
  buffer: List<u8>,
  input_start: Size,
  output_end: Size,
  line_ends: List<u32> = [],
  first_line: List<u8> = [],
}
  claim @input_start >= @plan.write_unit + frame_line.max_bytes

fn Worker.new(run: Replay, plan: Plan) -> Worker {
  input_start = plan.write_unit + frame_line.max_bytes + plan.growth_bytes
  buffer = List.filled(input_start + plan.block_bytes, u8(0))
  Worker { plan, run, buffer, input_start, output_end: plan.write_unit }
}

fn Worker.replay_block(edit self, file: io.File, file_size: Size, block: Size) {
  proved require @output_end == @plan.write_unit
  claim if succeeds { @output_end == @plan.write_unit }

  at = block * @plan.block_bytes
  size = min(@plan.block_bytes, file_size - at)
  is_last = at + size == file_size
  {
    if file.read_at(at, edit @buffer[@input_start..][..size]) < size { fail file.error(:changed) }
    @run_frames(block, size, is_last)
  } catch e {
    // A failure waits for its turn and keeps it, so the earliest in the file is the one reported.
    @write_output(block, 1, ends_turn: false)
    fail e
  }

  @write_output(block, if is_last { 1 } else { @plan.write_unit }, ends_turn: true)
}

fn Worker.run_frames(edit self, block: Size, size: Size, is_last: Bool) {
  proved require @output_end == @plan.write_unit

  input = @buffer[@input_start..][..size]
  find_line_ends(input, edit @line_ends)
  first_bytes = if @line_ends.first() is some(end) { end + 1 } else { size }
  rest = if @line_ends.last() is some(end) { input[end + 1..] } else { input }

  // The file's last line needn't have an ending.
  if is_last and not rest.is_empty() { @line_ends.push(u32(size)) }

  turns.wait(NumberingTurn, block, @plan.looks_before_sleep)
  Progress.check_length(first_bytes, @plan.max_line_bytes)
  earlier = Progress.add_block(@line_ends.size, rest, edit @first_line)
  NumberingTurn.pass()
  @run.resume_after(earlier)

  first_end = @line_ends.first() else return
  @first_line.extend(input[..first_end])
  first = if earlier == 0 { without_byte_order_mark(@first_line) } else { @first_line[..] }
  @output_end += @run.run_frame(first, edit @buffer[@output_end..@input_start])

  for i in 1..@line_ends.size {
    (start, end) = (@input_start + @line_ends[i - 1] + 1, @input_start + @line_ends[i])
    if start - @output_end < frame_line.max_bytes {
      @write_output(block, @plan.write_unit, ends_turn: false)
    }

    @output_end += @run.run_frame(@buffer[start..end], edit @buffer[@output_end..start])
  }
}

// Trimming has a turn of its own, so that its copying goes on while the block before is written.
fn Worker.write_output(edit self, block: Size, unit: BlockBytes, ends_turn: Bool) {
  claim @output_end == @plan.write_unit and @input_start == old @input_start

  end = replace(edit @output_end, @plan.write_unit)
  turns.wait(TrimmingTurn, block, @plan.looks_before_sleep)
  (from, to) = Leftover.trim(edit @buffer[..end], @plan.write_unit, unit)
  if ends_turn { TrimmingTurn.pass() }

  turns.wait(WritingTurn, block, @plan.looks_before_sleep)
  io.with_stdout(print => print(@buffer[from..to]))
  if ends_turn { WritingTurn.pass() }
}

fn without_byte_order_mark(line: [u8]) -> [u8] { line.strip_prefix("\u{feff}") else line }

simd fn find_line_ends(bytes: [u8], edit ends: List<u32>) {
  ends.clear()
  var at: Size = 0
  while at + 64 <= bytes.size {
    var found = masks.bitmask_x64(k => bytes[at + k] == '\n')
    while found != 0 {
      ends.push(u32(at + masks.first_set_bit(found)))
      found = masks.clear_first_set_bit(found)
    }

    at += 64
  }

  for i in at..bytes.size {
    if bytes[i] == '\n' { ends.push(u32(i)) }
  }
}
