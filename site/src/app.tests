import test_tabs { open_tab }
import ./helpers { FakeSpeaker }

with test_tabs, speaker.Speaker = FakeSpeaker {}

test "nothing that's clicked or pressed at random breaks the page" {
  set_time_limit(120s)
  tab = open_tab("/")
  tab.set_frame_rate(4)
  tab.run_random_steps(30)
}
