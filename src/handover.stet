// What each block of a file hands on to the next. The cores share these, and take turns with them.
import ./block_plan { BlockBytes }
import ./ledger { BadFrame }
import ./replay { Replay }

pub port type InputSoFar { total: Replay, frames: Int = 0, unfinished_line: List<u8> = [] }

pub fn InputSoFar.new(start: Replay) -> InputSoFar { InputSoFar { total: start } }

// Fails if the unfinished line would be too long with `more_bytes` from the next block.
pub fn InputSoFar.check_length(self, more_bytes: Size, max_line_bytes: Size) fails BadFrame {
  if @unfinished_line.size + more_bytes > max_line_bytes {
    fail BadFrame { number: @frames + 1, report: :line_too_long }
  }
}

// Takes in a block that has `frames` line ends, followed by `rest`. Puts the beginning of its first
// line in `line`, and returns the number of frames before it.
pub fn InputSoFar.add_block(edit self, frames: Int, rest: [u8], edit line: List<u8>) -> Int {
  line.clear()
  if frames > 0 { swap(edit line, edit @unfinished_line) }
  @unfinished_line.extend(rest)
  replace(edit @frames, @frames + frames)
}

pub fn InputSoFar.add_tallies(edit self, part: Replay) { @total.add_tallies(part) }

pub fn InputSoFar.summary(self) -> Text { @total.summary() }

pub port type OutputSoFar { unwritten: List<u8> = [] }

pub fn OutputSoFar.new() -> OutputSoFar { OutputSoFar {} }

// Copies what's unwritten into the room before `start`, and keeps what follows the last whole unit.
// Returns the range of `output` to write.
pub fn OutputSoFar.trim(
  edit self,
  edit output: [u8],
  start: Size,
  unit: BlockBytes,
) -> (Size, Size) {
  from = start - @unwritten.size
  to = output.size - (output.size - from) % unit
  output[from..start].copy_from(@unwritten)
  @unwritten.clear()
  @unwritten.extend(output[to..])
  (from, to)
}
