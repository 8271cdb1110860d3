import test_tabs { open_tab, wait }
import ./autopilot
import ./helpers { FakeSpeaker, first_trip, play_through, position, start_game }
import ./speaker

with test_tabs, speaker.Speaker = FakeSpeaker {}

expect Best { percent: 80, creases: 5 }.beats(Best { percent: 79, creases: 0 })
expect Best { percent: 80, creases: 1 }.beats(Best { percent: 80, creases: 2 })
expect not Best { percent: 80, creases: 2 }.beats(Best { percent: 80, creases: 1 })

type Exit = start_over | new_song | hide | reload

test "a trip counts as soon as it's home, however the page is left" {
  set_time_limit(120s)
  tab = start_game()
  _ = play_through(tab)
  expect not tab.is_visible("Swing again")
  match each(Exit.start_over, :new_song, :hide, :reload) {
    :start_over => {
      tab.press("escape")
      wait(2s)
      tab.click("Start over")
    }
    :new_song => {
      tab.click("Pause")
      tab.click("New song")
    }
    :hide => tab.hide()
    :reload => tab.reload()
  }

  wait(2s)
  expect tab.stored(:local, "side-a") == `{"best":{"percent":98,"creases":0}}`
}

// It's home for just one step, so near the end there's a frame for each.
test "the autopilot's trip behind the title doesn't count" {
  set_time_limit(120s)
  var run = first_trip(), steps = 0
  while run.stance != :home {
    run.step(autopilot.controls(run))
    steps += 1
  }

  tab = open_tab("/")
  tab.set_frame_rate(20)
  wait(4ms * steps - 500ms)
  expect position(tab).0 > 11_000.0
  tab.set_frame_rate(250)
  wait(1s)
  expect position(tab).0 < 1000.0 and tab.stored(:local, "side-a") is none
}

test "a saved best that no trip could have made gives way to a real one" {
  set_time_limit(120s)
  tab = start_game()
  (percent, creases) = each((100, Int.min_value()), (1000, 0))
  tab.store(:local, "side-a", "\{\"best\":\{\"percent\":{percent},\"creases\":{creases}}}")
  _ = play_through(tab)
  wait(1s)
  expect tab.is_visible("Your best: 98% in tune, with 0 creases.")
}

test "a saved best is read just if a trip could have made it" (percent: i8, creases: Int) {
  text = "\{\"best\":\{\"percent\":{percent},\"creases\":{creases}}}"
  if read_records(text)?.best is some(best) {
    expect 0 <= percent <= 100 and creases >= 0
    expect best.percent == percent and best.creases == creases and not best.beats(best)
  } else {
    expect not (0 <= percent <= 100 and creases >= 0)
  }
}
