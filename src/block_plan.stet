// Decides how many cores share a file, and how large its blocks are.
import cores
import io
import ./frame_line
import ./replay { Replay }
import ./reports

pub type BlockBytes = Int where 1 <= it <= 1 << 30

pub data Plan {
  cores: Int where 1 <= it <= 256,
  block_bytes: BlockBytes = 256 * 1024,

  // How much longer than its input a block's output can be, without being written in parts.
  growth_bytes: Size = 88 * 1024,

  // Writes end at multiples of this. A file then gets large pages, which are quicker to fill.
  write_unit: BlockBytes = 64 * 1024,

  // A turn usually comes sooner than a sleeping core could be woken.
  looks_before_sleep: Size = 20_000,

  // A block is no longer than this, so only a line that spans blocks can be too long.
  max_line_bytes: Size = reports.max_line_bytes,
} where block_bytes <= max_line_bytes

const sample_bytes = 16 * 1024
const min_block_bytes = 32 * 1024

// Only one core can write at a time, so more than this would mostly wait.
const max_cores = 8

pub fn Plan.for_file(file: io.File, size: Size, start: Replay) -> Plan {
  Plan { cores: min(cores.count(), max_cores) }.fitted_to(sample_of(file, size), start)
}

// Shrinks the blocks if the output is likely to outgrow them, as it does with few reports in each
// frame. A core that writes in parts has to wait for its turn to go on, so they'd work one by one.
fn Plan.fitted_to(self, sample: [u8], start: Replay) -> Plan {
  var trial = copy start, out = [u8(0); frame_line.max_bytes], output_bytes = 0
  for line in sample.split('\n') {
    // The lines at the sample's ends are cut off, and a bad frame is reported when it's reached.
    output_bytes += trial.run_frame(line, edit out) catch _ { 0 }
  }

  if sample.is_empty() or output_bytes == 0 { return self }

  room = @block_bytes + @growth_bytes
  fitting = room * sample.size / (output_bytes + output_bytes / 8)
  block_bytes = min(@block_bytes, max(fitting, min_block_bytes))
  Plan { ..self, block_bytes, growth_bytes: room - block_bytes }
}

// Returns some bytes from the middle of the file. If they can't be read, the replay reports that.
fn sample_of(file: io.File, size: Size) -> List<u8> {
  (file.read_exact(size / 2, min(sample_bytes, size / 2)) catch _ { none }) else []
}
