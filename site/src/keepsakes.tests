import test_tabs { wait }
import ./helpers { FakeSpeaker, play_through, start_game }
import ./speaker

with test_tabs, speaker.Speaker = FakeSpeaker {}

expect Best { percent: 80, creases: 5 }.beats(Best { percent: 79, creases: 0 })
expect Best { percent: 80, creases: 1 }.beats(Best { percent: 80, creases: 2 })
expect not Best { percent: 80, creases: 2 }.beats(Best { percent: 80, creases: 1 })

test "a best trip is kept by someone who pauses as it ends, and starts over" {
  set_time_limit(120s)
  tab = start_game()
  _ = play_through(tab)
  tab.press("escape")
  wait(2s)
  tab.click("Start over")
  expect tab.stored(:local, "side-a") == `{"best":{"percent":98,"creases":0}}`
}
