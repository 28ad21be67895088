// Most of these read a file whose header has been skipped. test/changing_file.py does so on the
// real system, which always tells the position, and these also try one that doesn't.
import file_details
import system { FakeDisk, FakeStdin }

with Stdin = FakeStdin.new([]), Fs, Disk, FileInfo, FileControl = FakeDisk.new()

const header = "header\n"

// There are too many to come in the first read.
const recorded = List.filled_by(1500, i => "1:{i}")
const recorded_text = recorded.join("\n")

fn redirect(tells_position: Bool) {
  Stdin.input = copy recorded_text.bytes
  Fs.files["frames"] = concat([header, recorded_text])
  file_details.make_symlink("/here/frames", "/dev/stdin")
  if tells_position {
    Fs.files["/proc/self/fdinfo/0"] = concat(["pos:\t{header.size}\nflags:\t0100000\n"])
  }
}

fn whole_file() -> Input {
  Fs.files["frames"] = copy recorded_text.bytes
  :whole_file(io.open("frames"), recorded_text.size)
}

fn grow(more: Str) {
  Stdin.input.extend(more)
  Fs.files["frames"].extend(more)
}

fn shrink(lost_bytes: Size) {
  Stdin.input.truncate(max(Stdin.input.size - lost_bytes, 0))
  Fs.files["frames"].truncate(header.size + recorded_text.size - lost_bytes)
}

// Makes the change after the first line. Returns the lines, and why they stopped, if they did.
fn lines_read(change: fn()) -> (List<Text>, system.FsError?) {
  var lines = List<Text>()
  Input.of_stdin().each_line(line => {
    if lines.is_empty() { change() }
    lines.push(line.utf8_lossy())
  }) catch io.Error(error) {
    return (lines, error.reason)
  }

  (lines, none)
}

fn expect_stopped(change: fn()) {
  (lines, reason) = lines_read(change)
  expect reason == :changed and lines.size < recorded.size and lines == recorded[..lines.size]
}

test "a file that stays as it is has all of its lines read" {
  redirect(tells_position: each(true, false))
  expect lines_read(() => {}) == (recorded, none)
}

test "a file that's cut short stops after whole lines" {
  redirect(tells_position: each(true, false))
  lost_bytes = each(1, 6, 7, 2000, recorded_text.size, header.size + recorded_text.size)
  expect_stopped(() => shrink(lost_bytes))
}

test "a file that grows is read up to its starting size" {
  redirect(tells_position: true)
  more = each("9", "\n1:1\n2:2")
  expect lines_read(() => grow(more)) == (recorded, none)
}

test "if its position can't be known, a file that grows stops before anything that was added" {
  redirect(tells_position: false)
  more = each("9", "\n1:1\n2:2")
  expect_stopped(() => grow(more))
}

test "a file that always has a size of 0 is read to its end" {
  redirect(tells_position: true)
  Fs.files["frames"] = []
  expect lines_read(() => {}) == (recorded, none)
}

test "a file that's cut short has changed, but one that's really busy hasn't" {
  expect whole_file().each_line(_ => io.open_to_write("frames").resize(0)) fails io.Error {
    reason: :changed,
    ..,
  }

  input = whole_file()
  Disk.read_at_yielding.answer_next(:failed(:busy))
  expect input.each_line(_ => {}) fails io.Error { reason: :busy, .. }
}
