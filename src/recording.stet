// Reads the recording on standard input a line at a time. A file is read up to the size that it had
// at the start, and fails with `changed` if it ends before that.
import io
import system { Stdin }

// A Reader reuses its buffer, where io.each_stdin_line would allocate for each read.
pub fn each_line<E>(max_line_bytes: Size, handle: fn([u8]) fails E | io.Error) {
  if io.open_stdin() is some(file) {
    each_line_of(file, max_line_bytes, handle)
  } else if file_size() is some(size) {
    // Some has been read already, or it's open for writing too, so a Reader takes it for a pipe.
    with Stdin = RestOfFile(size) { io.stdin().each_line(max_line_bytes, handle) }
  } else {
    io.stdin().each_line(max_line_bytes, handle)
  }
}

fn each_line_of<E>(file: io.File, max_line_bytes: Size, handle: fn([u8]) fails E | io.Error) {
  starting_size = file.size()
  file.reader().each_line(max_line_bytes, handle) catch io.Error(error) {
    // A Reader says `busy` for a file that ends early, as well as for one that's really busy.
    if error.reason is :busy and file.size() < starting_size { fail file.error(:changed) }
    fail error
  }
}

// Returns none for a pipe or a terminal, and on a system that doesn't show what standard input is.
fn file_size() -> Int? {
  stat = try (io.stat("/dev/stdin") catch io.Error { reason: :denied, .. } { none })
  if stat.kind is :file { stat.size } else { none }
}

// Returns how much of the file has been read, which only Linux tells.
fn file_position() -> Int? {
  info = io.read_text("/proc/self/fdinfo/0") catch io.Error { reason: :missing | :denied, .. } {
    return none
  }

  line = try info.lines().first_where(line => line.starts_with("pos:"))
  line.trim_prefix("pos:").trim().parse_digits(10)
}

// Standard input, up to the size that its file had at the start. If it isn't known how many
// `unread_bytes` that leaves, any change of size is a failure.
type RestOfFile { starting_size: Int, unread_bytes: Size? }

fn RestOfFile.new(size: Int) -> RestOfFile {
  // A file that the kernel makes up as it's read has a size of 0, whatever it holds.
  position = if size == 0 { none } else { file_position() }
  RestOfFile { starting_size: size, unread_bytes: position.map(read => max(size - read, 0)) }
}

RestOfFile is Stdin {
  fn read_into(edit self, edit into: [u8]) -> Stdin.read_into {
    unread = @unread_bytes else return @read_unless_resized(edit into)
    if unread == 0 { return :closed }

    wanted = min(into.size, unread)
    answer = Stdin.read_into(edit into[..wanted])
    if answer is :ok(count) { @unread_bytes = unread - count }
    if answer is :closed { :failed(:changed) } else { answer }
  }

  forward read, open_file, stat_file  // A Reader takes a stream's bytes by `read_into` alone.
}

fn RestOfFile.read_unless_resized(self, edit into: [u8]) -> Stdin.read_into {
  require into.size > 0

  answer = Stdin.read_into(edit into)
  size = file_size() catch e { return :failed(e.reason) }
  if size == @starting_size { answer } else { :failed(:changed) }
}
