import json
import test_tabs { BrowserTab, css, wait }
import ./autopilot
import ./helpers {
  FakeSpeaker, always_braking, bring_home, first_pencil, heard, is_in_window, open_page,
  play_through, position, progress, start_game,
}
import ./routes
import ./run { Run }
import ./shelf
import ./speaker { Speaker }

with test_tabs, Speaker = FakeSpeaker {}

fn entry(song: Int, percent: Int, creases: Int) -> Text {
  json.fill(`{"song":?,"best":{"percent":?,"creases":?}}`, song, percent, creases)
}

// The page hears this as another tab's save.
fn save(tab: BrowserTab, entries: [Text]) {
  tab.store(:local, "side-a-shelf", "\{\"entries\":[{entries.join(",")}]}")
}

// Opens the shelf, reads it and closes it.
fn listed(tab: BrowserTab) -> List<Text> {
  tab.click("Shelf")
  rows = tab.texts(css("#shelf li"))
  tab.click("Close the shelf")
  rows
}

fn row(song: song.Seed, best: Str) -> Text { "{Song(song).title} Song {song} {best}" }

test "an empty shelf says how to fill it, and closing it goes back to the title" {
  tab = open_page()
  tab.click("Shelf")
  expect tab.has_text(css("#shelf"), "Bring a song home") and tab.count(css("#shelf li")) == 0
  if each(true, false) { tab.click("Close the shelf") } else { tab.press("escape") }
  expect tab.count(css("#shelf")) == 0 and tab.is_enabled("Play") and tab.is_focused("Shelf")
}

test "the single best of old is listed as song 1's" {
  tab = open_page(5)
  tab.store(:local, "side-a", `{"best":{"percent":56,"creases":8}}`)
  tab.reload()
  expect listed(tab) == ["Borrowed Bus Home Song 1 56%, 8 creases"]
}

test "the shelf lists what was saved, less any bad entry, and picking a song starts it" {
  tab = open_page()
  save(tab, [entry(7, 80, 2), entry(8, 99, 0), entry(9, 60, 1)])
  tab.reload()
  wait(2s)
  expect listed(tab) == [row(7, "80%, 2 creases"), row(9, "60%, 1 crease")]
  tab.click("Shelf")
  tab.click(css("#shelf li:nth-child(2) button"))
  expect tab.count(css("#shelf")) == 0 and tab.address() == "/?song=9"
  expect tab.texts(css("h1")) == [Song(9).title] and position(tab) == first_pencil
  expect progress(tab) == ["0:00.0", "0% in tune", "0 creases"]
  expect Speaker.load.calls.last()?.args.seed == 9
}

test "the shelf opens over the finish, and has a best that another tab saved in mid-game" {
  set_time_limit(120s)
  tab = start_game()
  save(tab, [entry(9, 60, 1)])
  _ = play_through(tab)
  tab.set_frame_rate(4)
  wait(5s)
  place = heard().place
  expect listed(tab) == [row(1, "98%, 0 creases"), row(9, "60%, 1 crease")]
  expect tab.is_visible("Mint condition") and heard().place >= place > 0
  tab.click("Shelf")
  tab.click(css("#shelf li:nth-child(1) button"))
  expect progress(tab) == ["0:00.0", "0% in tune", "0 creases"]
}

test "a full shelf fits a small phone, with its way out in sight" {
  set_time_limit(120s)
  window = each((320, 568), (568, 320))
  tab = open_page(window: window, frame_rate: 4)
  save(tab, List.filled_by(20, i => entry(999_999 - 4 * i, 100, 100 * i)))
  tab.click("Shelf")
  tab.focus(css("#shelf li:last-child button"))
  for box in tab.bounding_boxes(css("#shelf, #shelf .icon, #shelf li:last-child")) {
    expect is_in_window(box, window)
  }

  expect not tab.overflows_horizontally(css("#shelf, #shelf ol, #shelf li button"))
}

// A trip's score, as the shelf would list it.
fn score_of(run: Run) -> Text {
  "{run.tuning.percent()}%, {run.tape.creases.size.with_noun("crease", "creases")}"
}

fn pick(tab: BrowserTab, place: Int) {
  tab.click("Shelf")
  tab.click(css("#shelf li:nth-child({place}) button"))
}

test "a trip is judged against its own song's best, and puts that song first" {
  set_time_limit(120s)
  tab = open_page()
  save(tab, [entry(7, 100, 0), entry(9, 10, 1)])
  pick(tab, 2)
  nine = score_of(bring_home(tab, autopilot.controls))
  expect tab.is_visible("A new best!") and listed(tab) == [row(9, nine), row(7, "100%, 0 creases")]
  pick(tab, 2)
  expect score_of(bring_home(tab, always_braking)) != "100%, 0 creases"
  expect not tab.is_visible("A new best!")
  expect tab.is_visible("Your best: 100% in tune, with 0 creases.")
  tab.reload()
  expect listed(tab) == [row(7, "100%, 0 creases"), row(9, nine)]
}

test "only a song that's brought home pushes the last one off, which then stays off" {
  set_time_limit(120s)
  var full = shelf.Shelf()
  full.inherit(shelf.Best { percent: 56, creases: 8 })
  for song in 2..=20 {
    _ = full.bring_home(song, shelf.Best { percent: 50, creases: 0 })
  }

  tab = start_game(21)
  tab.store(:local, "side-a", `{"best":{"percent":56,"creases":8}}`)
  tab.store(:local, "side-a-shelf", json.encode(full))
  tab.key_down("space")
  wait(1s)
  tab.key_up("space")

  // The fake speaker can't be called by a page that's unloading, so the song is stopped first.
  tab.click("Pause")
  tab.reload()
  others = List.filled_by(19, i => row(20 - i, "50%, 0 creases"))
  expect listed(tab) == others + [row(1, "56%, 8 creases")]
  tab.click("Play")
  best = score_of(bring_home(tab, autopilot.controls))
  tab.reload()
  expect listed(tab) == [row(21, best)] + others
}

// Songs 2 and 650 have the same route, so the same keys bring both home in the same frame.
test "two tabs that get home at once keep both bests" {
  set_time_limit(120s)
  tabs = [start_game(2), start_game(650)]
  for tab in tabs { tab.set_frame_rate(10) }
  wait(100ms)
  var run = Run(routes.room_for(2)), is_holding = false
  for tab in tabs { tab.key_down("s") }
  while run.stance != :home and run.seconds < 120.0 {
    controls = always_braking(run)
    for tab in tabs {
      if controls.is_holding and not is_holding { tab.key_down("space") }
      if is_holding and not controls.is_holding { tab.key_up("space") }
    }

    is_holding = controls.is_holding
    wait(100ms)
    for _ in 0..25 { run.step(controls) }
  }

  wait(2s)
  for tab in tabs {
    tab.click("Shelf")
    expect tab.texts(css("#shelf small")).sorted() == ["Song 2", "Song 650"]
  }
}
