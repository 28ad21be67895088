// Holds output to the real frame rate.

pub type Period = Duration where it > 0s, "has to be more than zero"

pub type Pacer { period: Period, next_due: MonotonicTime? }

pub fn Pacer.new(period: Period) -> Pacer { Pacer { period, next_due: none } }

// Waits until the next frame is due. The schedule counts from the first frame and not from the
// latest one, because sleeps overshoot by a good part of a period, and that would add up.
pub fn Pacer.wait(edit self) {
  now = Clock.monotonic()
  due = @next_due else now
  if due > now { _ = Timer.sleep(due - now) }
  @next_due = due + @period
}
