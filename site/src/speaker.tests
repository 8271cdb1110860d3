import test_tabs { open_tab, wait }

// The other page tests have a fake speaker. This one starts the real worker and audio thread.
test "a real browser loads a song, and then another in its place" with test_tabs {
  set_time_limit(120s)
  tab = open_tab("/")
  tab.set_frame_rate(10)
  tab.click("Play")
  tab.key_down("space")
  wait(500ms)
  tab.key_up("space")
  tab.click("Pause")
  tab.click("New song")
  wait(500ms)
  expect tab.is_visible("Mute") and not tab.is_visible("This browser can't play the song.")
}
