import json
import test_tabs { BrowserTab, css, open_tab, wait }
import ./helpers { FakeSpeaker, heard, play_through, position, start_game }
import ./speaker { Speaker }

with test_tabs, Speaker = FakeSpeaker {}

fn entry(song: Int, percent: Int, creases: Int) -> Text {
  json.fill(`{"song":?,"best":{"percent":?,"creases":?}}`, song, percent, creases)
}

// The page hears this as another tab's save.
fn save(tab: BrowserTab, entries: [Text]) {
  tab.store(:local, "side-a-shelf", "\{\"entries\":[{entries.join(",")}]}")
}

// Opens the shelf, reads it and closes it.
fn listed(tab: BrowserTab) -> List<Text> {
  tab.click("Shelf")
  rows = tab.texts(css("#shelf li"))
  tab.click("Close the shelf")
  rows
}

fn row(song: song.Seed, best: Str) -> Text { "{Song(song).title} Song {song} {best}" }

test "an empty shelf says how to fill it, and closing it goes back to the title" {
  tab = open_tab("/?song=1")
  tab.click("Shelf")
  expect tab.has_text(css("#shelf"), "Bring a song home") and tab.count(css("#shelf li")) == 0
  if each(true, false) { tab.click("Close the shelf") } else { tab.press("escape") }
  expect tab.count(css("#shelf")) == 0 and tab.is_enabled("Play") and tab.is_focused("Shelf")
}

test "the single best of old is listed as song 1's" {
  tab = open_tab("/?song=5")
  tab.store(:local, "side-a", `{"best":{"percent":56,"creases":8}}`)
  tab.reload()
  expect listed(tab) == ["Borrowed Bus Home Song 1 56%, 8 creases"]
}

test "the shelf lists what was saved, less any bad entry, and picking a song starts it" {
  tab = open_tab("/?song=1")
  save(tab, [entry(7, 80, 2), entry(8, 99, 0), entry(9, 60, 1)])
  tab.reload()
  wait(2s)
  expect listed(tab) == [row(7, "80%, 2 creases"), row(9, "60%, 1 crease")]
  tab.click("Shelf")
  tab.click(css("#shelf li:nth-child(2) button"))
  expect tab.count(css("#shelf")) == 0 and tab.address() == "/?song=9"
  expect tab.texts(css("h1")) == [Song(9).title] and position(tab) == (400.0, 560.0)
  expect tab.texts(css("#progress span")) == ["0:00.0", "0% in tune", "0 creases"]
  expect Speaker.load.calls.last()?.args.seed == 9
}

test "the shelf opens over the finish, and has a best that another tab saved in mid-game" {
  set_time_limit(120s)
  tab = start_game()
  save(tab, [entry(9, 60, 1)])
  _ = play_through(tab)
  tab.set_frame_rate(4)
  wait(5s)
  place = heard().place
  expect listed(tab) == [row(1, "98%, 0 creases"), row(9, "60%, 1 crease")]
  expect tab.is_visible("Mint condition") and heard().place >= place > 0
  tab.click("Shelf")
  tab.click(css("#shelf li:nth-child(1) button"))
  expect tab.texts(css("#progress span")) == ["0:00.0", "0% in tune", "0 creases"]
}

test "a full shelf fits a small phone, with its way out in sight" {
  set_time_limit(120s)
  (width, height) = each((320, 568), (568, 320))
  tab = open_tab("/?song=1")
  tab.set_frame_rate(4)
  tab.resize(width, height)
  save(tab, List.filled_by(20, i => entry(999_999 - 4 * i, 100, 100 * i)))
  tab.click("Shelf")
  tab.focus(css("#shelf li:last-child button"))
  for box in tab.bounding_boxes(css("#shelf, #shelf .icon, #shelf li:last-child")) {
    expect 0.0 <= box.x <= F64(width) - box.width and 0.0 <= box.y <= F64(height) - box.height
  }

  expect not tab.overflows_horizontally(css("#shelf, #shelf ol, #shelf li button"))
}
