// Works out what kind of recording is on standard input, and chooses how to replay it.
//
// A large whole file goes to block_replay.stet, unless the replay is paced or has queues. All other
// input goes to line_replay.stet. Either way, a file is read up to the size that it had at the
// start, and fails with `changed` if it ends before that.
import io
import system { Stdin }
import ./block_plan { Plan }
import ./block_replay
import ./ledger { BadFrame }
import ./line_replay { LineReplay }
import ./network { Network }
import ./pacer { Period }
import ./replay { Replay }
import ./reports

// A smaller file is done before other cores could be started.
const min_parallel_bytes = 256 * 1024

type Input =
  | whole_file(io.File, size: Size)  // Only this kind can be read at any offset.
  | rest_of_file(size: Int)          // Some has been read already, or it's open for writing too.
  | stream                           // It's a pipe or a terminal, or can't be told from one.

fn Input.of_stdin() -> Input {
  if io.open_stdin() is some(file) {
    size = file.size()
    :whole_file(file, size)
  } else if file_size() is some(size) {
    :rest_of_file(size)
  } else {
    :stream
  }
}

// Writes the grants and the summary.
pub fn replay(network: Network, has_queues: Bool, period: Period?) fails BadFrame | io.Error {
  // Queues make each frame depend on the one before, and pacing makes it wait for that one.
  can_share = not has_queues and period is none

  input = Input.of_stdin()
  if can_share and input is :whole_file(file, size) and size > min_parallel_bytes {
    start = Replay(network)
    block_replay.run(file, size, start, Plan.for_file(file, size, start))
  } else {
    var run = LineReplay(network, has_queues, period)
    io.with_stdout(print => {
      input.each_line(line => run.run_frame(line, print))
      print(run.summary())
    })
  }
}

// Handles each line before it waits for the next.
fn Input.each_line(self, handle: fn([u8]) fails BadFrame | io.Error) {
  match self {
    :whole_file(file, size) => read_lines(file.reader(), handle) catch io.Error(error) {
      // A Reader says `busy` for a file that ends early, as well as for one that's really busy.
      if error.reason is :busy and file.size() < size { fail file.error(:changed) }
      fail error
    }
    // By itself, a Reader would take this for a pipe.
    :rest_of_file(size) => with Stdin = RestOfFile(size) { read_lines(io.stdin(), handle) }
    :stream => read_lines(io.stdin(), handle)
  }
}

// Output can be `too_large` as well as a line, so this keeps a handler's errors from the Reader's.
data HandlerError { error: io.Error }

// A line that's too long is a bad frame. A Reader reuses its buffer, where io.each_stdin_line would
// allocate for each read.
fn read_lines(take reader: io.Reader, handle: fn([u8]) fails BadFrame | io.Error) {
  reader.each_line(reports.max_line_bytes, line => {
    handle(line) catch io.Error(error) { fail HandlerError { error } }
  }) catch e {
    match e {
      io.Error { reason: :too_large, line_number, .. } => fail BadFrame {
        number: line_number,
        report: :line_too_long,
      }
      io.Error(error) | HandlerError { error } => fail error
      BadFrame(bad) => fail bad
    }
  }
}

// Returns none for a pipe or a terminal, and on a system that doesn't show what standard input is.
fn file_size() -> Int? {
  stat = try (io.stat("/dev/stdin") catch io.Error { reason: :denied, .. } { none })
  if stat.kind is :file { stat.size } else { none }
}

// Returns how much of the file has been read, which only Linux tells.
fn file_position() -> Int? {
  info = io.read_text("/proc/self/fdinfo/0") catch io.Error { reason: :missing | :denied, .. } {
    return none
  }

  line = try info.lines().first_where(line => line.starts_with("pos:"))
  line.trim_prefix("pos:").trim().parse_digits(10)
}

// Standard input, up to the size that its file had at the start. If it isn't known how many
// `unread_bytes` that leaves, any change of size is a failure.
type RestOfFile { starting_size: Int, unread_bytes: Size? }

fn RestOfFile.new(size: Int) -> RestOfFile {
  // A file that the kernel makes up as it's read has a size of 0, whatever it holds.
  position = if size == 0 { none } else { file_position() }
  RestOfFile { starting_size: size, unread_bytes: position.map(read => max(size - read, 0)) }
}

RestOfFile is Stdin {
  fn read_into(edit self, edit into: [u8]) -> Stdin.read_into {
    unread = @unread_bytes else return @read_unless_resized(edit into)
    if unread == 0 { return :closed }

    wanted = min(into.size, unread)
    answer = Stdin.read_into(edit into[..wanted])
    if answer is :ok(count) { @unread_bytes = unread - count }
    if answer is :closed { :failed(:changed) } else { answer }
  }

  forward read, open_file, stat_file  // A Reader takes a stream's bytes by `read_into` alone.
}

fn RestOfFile.read_unless_resized(self, edit into: [u8]) -> Stdin.read_into {
  require into.size > 0

  answer = Stdin.read_into(edit into)
  size = file_size() catch e { return :failed(e.reason) }
  if size == @starting_size { answer } else { :failed(:changed) }
}
