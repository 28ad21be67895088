// Lets cores that work on different blocks do one step in the blocks' order.
import tasks

const turn_passed = tasks.Notify.new()

pub port type Turn { block: Size = 0, sleepers: Int = 0 }

pub fn Turn.new() -> Turn { Turn {} }

pub fn Turn.is_for(self, block: Size) -> Bool { @block == block }

pub fn Turn.pass(edit self) {
  @block += 1
  if @sleepers > 0 { turn_passed.wake_all() }
}

pub fn Turn.count_sleepers(edit self, change: Int) { @sleepers += change }

// Another core has failed, so this block's turn will never come.
pub data Canceled {}

pub fn wait(turn: port Turn, block: Size, looks_before_sleep: Size) fails Canceled {
  for _ in 0..looks_before_sleep {
    if turn.is_for(block) { return }
  }

  turn.count_sleepers(1)
  has_come = turn_passed.wait_until(forever, () => turn.is_for(block))
  turn.count_sleepers(-1)
  if not has_come { fail Canceled {} }
}
