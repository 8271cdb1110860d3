import test_tabs { css }
import ./autopilot
import ./helpers { FakeSpeaker, bring_home, start_game }
import ./speaker

with test_tabs, speaker.Speaker = FakeSpeaker {}

// A page test's clipboard never refuses, so test/clipboard.py tries that.
test "Copy a link says that it has copied one" {
  set_time_limit(120s)
  tab = start_game()
  _ = bring_home(tab, autopilot.controls)
  tab.click("Copy a link")
  expect tab.texts(css(".notice")) == ["Copied a link to a fresh tape of this song."]
  expect tab.copied()?.ends_with("/?song=1") == true
}
