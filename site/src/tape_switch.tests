// Which tape the Thin tape switch gives each game, and how it's remembered.
import test_tabs { BrowserTab, css, open_tab, wait }
import ./autopilot
import ./helpers {
  FakeSpeaker, first_trip, open_page, position, red_of, restart, shows_limit, start_game,
}
import ./speaker

with test_tabs, speaker.Speaker = FakeSpeaker {}

fn warns_of(tab: BrowserTab, grams: Int) -> Bool {
  tab.has_text(css(".hurt + dd"), "A catch of over {grams} g creases")
}

test "the tape switch starts off, lasts through a reload, and chooses each later game's tape" {
  tab = open_page()
  expect not tab.is_checked("Thin tape") and warns_of(tab, 130)
  tab.click("Play")
  expect shows_limit(tab, 130)
  tab.reload()
  tab.click("Thin tape")
  expect warns_of(tab, 110)
  tab.reload()
  expect tab.is_checked("Thin tape") and warns_of(tab, 110)
  tab.click("Play")
  expect shows_limit(tab, 110)
  for button in ["Start over", "New song"] {
    restart(tab, button)
    expect shows_limit(tab, 110)
  }

  tab.reload()
  tab.click("Thin tape")
  tab.reload()
  expect not tab.is_checked("Thin tape") and warns_of(tab, 130)
}

test "a game that's picked from the shelf follows the tape switch" {
  tab = open_page()
  tab.store(:local, "side-a", `{"best":{"percent":56,"creases":8}}`)
  tab.click("Thin tape")
  tab.click("Shelf")
  tab.click(css("#shelf li button"))
  expect shows_limit(tab, 110)
}

test "a trip keeps its tape when another tab works the switch" {
  tab = start_game(stock: :thin)
  other = open_tab("/")
  expect other.is_checked("Thin tape")
  other.click("Thin tape")
  wait(100ms)
  expect shows_limit(tab, 110)
  restart(tab, "Start over")
  expect shows_limit(tab, 130)
}

test "in a browser that can't save, the choice of tape lasts for the visit" {
  tab = open_page()
  tab.set_storage_full(true)
  tab.click("Thin tape")
  tab.hide()
  tab.show()
  expect tab.is_checked("Thin tape") and warns_of(tab, 110) and tab.count(css("[role=alert]")) == 0
  tab.click("Play")
  expect shows_limit(tab, 110)
  restart(tab, "New song")
  expect shows_limit(tab, 110) and tab.stored(:local, "side-a-thin-tape") is none
}

test "a saved choice of tape that can't be read is off, and the switch still works" {
  tab = open_page()
  tab.store(:local, "side-a-thin-tape", each("", "thin", "1", "null"))
  tab.reload()
  expect not tab.is_checked("Thin tape")
  tab.click("Thin tape")
  tab.reload()
  expect tab.is_checked("Thin tape")
}

test "the cassette behind the title stays on standard tape, on its next trip too" {
  set_time_limit(120s)
  var run = first_trip()
  while run.stance != :home { run.step(autopilot.controls(run)) }
  tab = open_page()
  tab.click("Thin tape")
  tab.reload()
  tab.set_frame_rate(10)
  for _ in 0..2 {
    wait(1s)
    expect position(tab).0 < 1000.0 and red_of(tab, ".stage") == (some("130"), some("40"))
    wait(Duration.from_ms((run.seconds * 1000.0).to_int_clamped(0, 120_000)) - 1s)
  }
}
