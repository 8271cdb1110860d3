import ./stretches
import ./tape

const first = Room(stretches.song_one)

// The loop has two strands, and the tape is in micrometers.
expect reach * 2000.0 <= F64(tape.leader_length)
expect every i in 1..first.hooks.size { first.hooks[i - 1].at.x < first.hooks[i].at.x }

test "every pencil has the next hook in reach" {
  for i, hook in first.hooks {
    if hook.fixture == :pencil { expect first.aim(hook.at, i, false) == i + 1 }
  }
}

test "a throw goes to the next hook ahead, and skips one that has been passed" {
  expect first.aim(point(1000.0, 700.0), 1, false) == 2
  expect first.aim(point(1600.0, 700.0), 1, false) == 3
}

test "a fall can be saved on the hook that was let go, but not on a pencil" {
  expect first.aim(point(500.0, 800.0), 1, true) == 1
  expect first.aim(point(500.0, 800.0), 1, false) is none
  expect first.aim(point(300.0, 1100.0), 0, true) is none
}
