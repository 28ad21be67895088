import ./block_replay { new_replay }

test "blocks shrink to leave room for their output, but only so far" {
  plan = Plan { cores: 4 }
  padded = "1:80 2:20".pad_end(99) + "\n"
  expect plan.fitted_to(each("", "nonsense", padded.repeat(50)), new_replay()) == plan

  short = plan.fitted_to("1:80 2:20\n".repeat(50), new_replay())
  expect min_block_bytes < short.block_bytes < short.growth_bytes / 4
  expect plan.fitted_to("\n".repeat(50), new_replay()).block_bytes == min_block_bytes
}
