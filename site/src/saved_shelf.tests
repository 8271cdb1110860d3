import test_tabs { css, wait }
import ./autopilot
import ./helpers { FakeSpeaker, first_trip, open_page, play_through, position, restart, start_game }
import ./speaker

with test_tabs, speaker.Speaker = FakeSpeaker {}

type Exit = start_over | new_song | hide | reload

test "a trip counts as soon as it's home, however the page is left" {
  set_time_limit(120s)
  tab = start_game()
  _ = play_through(tab)
  expect not tab.is_visible("Swing again")
  match each(Exit.start_over, :new_song, :hide, :reload) {
    :start_over => {
      tab.press("escape")
      wait(2s)
      tab.click("Start over")
    }
    :new_song => { restart(tab, "New song") }
    :hide => tab.hide()
    :reload => tab.reload()
  }

  wait(2s)
  expect tab.stored(:local, "side-a-shelf")
    == `{"entries":[{"song":1,"best":{"percent":98,"creases":0}}]}`
}

// It's home for just one step, so near the end there's a frame for each.
test "the autopilot's trip behind the title doesn't count" {
  set_time_limit(120s)
  var run = first_trip(), steps = 0
  while run.stance != :home {
    run.step(autopilot.controls(run))
    steps += 1
  }

  tab = open_page(frame_rate: 20)
  wait(4ms * steps - 500ms)
  expect position(tab).0 > 11_000.0
  tab.set_frame_rate(250)
  wait(1s)
  expect position(tab).0 < 1000.0 and tab.stored(:local, "side-a-shelf") is none
}

test "a saved best that no trip could have made gives way to a real one" {
  set_time_limit(120s)
  tab = start_game()
  (percent, creases) = each((100, Int.min_value()), (1000, 0))
  tab.store(:local, "side-a", "\{\"best\":\{\"percent\":{percent},\"creases\":{creases}}}")
  _ = play_through(tab)
  wait(1s)
  expect tab.is_visible("Your best: 98% in tune, with 0 creases.")
  expect not tab.is_visible("A new best!")
}

test "the finish says that it's a new best just when the trip beat an earlier one" {
  set_time_limit(120s)
  tab = start_game()
  (percent, creases, is_beaten) = each((98, 1, true), (98, 0, false), (100, 3, false))
  tab.store(:local, "side-a", json.encode(Records { best: Best { percent, creases } }))
  _ = play_through(tab)
  wait(1s)
  expect tab.is_visible("A new best!") == is_beaten
  expect tab.has_text(
    css("#best"),
    "{percent}% in tune, with {if is_beaten { 0 } else { creases }} ",
  )
}

test "a browser that can't save still plays, and shows the best" {
  set_time_limit(120s)
  tab = start_game()
  tab.set_storage_full(true)
  _ = play_through(tab)
  wait(1s)
  expect tab.is_visible("Your best: 98% in tune, with 0 creases.")
  tab.click("Swing again")
  expect tab.is_visible("0% in tune") and tab.stored(:local, "side-a-shelf") is none
}
