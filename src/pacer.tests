import tasks

test "a late frame doesn't delay the ones after it" {
  var pacer = Pacer(10ms), times = List<Duration>()
  start = Clock.monotonic()
  for work in [0ms, 3ms, 25ms, 0ms, 0ms] {
    _ = tasks.sleep(work)
    pacer.wait()
    times.push(Clock.monotonic() - start)
  }

  expect times == [0ms, 10ms, 35ms, 35ms, 40ms]
}
