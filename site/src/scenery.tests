// The room that the page draws and plays in.
import test_tabs { BrowserTab, css, open_tab, wait }
import ./autopilot
import ./helpers { FakeSpeaker, open_page, play_through, position, restart, start_game }
import ./paints
import ./routes { room_for }
import ./run { Run }
import ./song { Seed }
import ./speaker { Speaker }

with test_tabs, Speaker = FakeSpeaker {}

fn wall_color(tab: BrowserTab) -> Text {
  tab.attribute(css("#wall stop:first-child"), "stop-color") else panic("the wall has no color")
}

fn expect_room(tab: BrowserTab, song: Seed) {
  bedroom = room_for(song)
  expect wall_color(tab) == paints.paint_for(song).wall_top
  expect tab.count(css(".hook")) == bedroom.hooks.size
  expect tab.count(css(".solid")) == bedroom.solids.size
  for hook in bedroom.hooks {
    expect tab.count(css(".hook[transform='translate({hook.at.x} {hook.at.y})']")) == 1
  }

  for it in bedroom.solids {
    expect tab.count(css(".{it.piece.name}[transform='translate({it.left} {it.top})']")) == 1
  }
}

test "a song has the same room after Start over, after a reload and in another browser" {
  tab = start_game(7)
  expect_room(tab, 7)
  restart(tab, "Start over")
  expect_room(tab, 7)
  tab.reload()
  expect_room(tab, 7)
  expect_room(open_tab(tab.address(), browser: "phone"), 7)
}

test "New song draws that song's room, which has other kinds of stretch" {
  tab = start_game(7)
  var played: Seed = 7
  for _ in 0..30 {
    restart(tab, "New song")
    song = Speaker.load.calls.last()?.args.seed else panic("no song was loaded")
    expect room_for(song).kinds != room_for(played).kinds
    played = song
  }

  expect_room(tab, played)
}

test "the cassette behind the title swings through the named song's room" {
  tab = open_page(7, frame_rate: 10)
  wait(16s)
  var run = Run(room_for(7)), is_on_route = false
  (x, y) = position(tab)
  while run.seconds < 16.1 {
    run.step(autopilot.controls(run))
    if (run.body.at.x - x).hypot(run.body.at.y - y) < 0.1 { is_on_route = run.seconds > 15.7 }
  }

  expect is_on_route
}

test "songs 0, 2, 7 and 999999 can each be played perfectly by the keys" {
  set_time_limit(120s)
  tab = start_game(each(0, 2, 7, 999_999))
  _ = play_through(tab)
  wait(1s)
  expect tab.texts(css("dl div")) == ["Heard in tune 100%", "Creases 0", "Drops 0"]
}

test "rooms come in five colors, and song 1's is what it was" {
  colors = List.filled_by(5, song => wall_color(open_page(song)))
  expect Set.of(colors).size == 5 and colors[1] == "#201942"
}

// Its corner is tested above. The bookcase and the cupboard have nothing on top.
test "tall furniture is drawn the size that it's solid" {
  set_time_limit(120s)
  song = each(0, 2, 4)
  tab = start_game(song)
  tab.click("Pause")
  scale = tab.bounding_boxes(css(".hook rect[width='300']"))[0].width / 300.0
  solids = room_for(song).solids.filter(it => it.piece is :bookcase | :cupboard)
  for i, box in tab.bounding_boxes(css(".bookcase, .cupboard")) {
    expect (box.width / scale).is_near(solids[i].right - solids[i].left, 2.0)
    expect (box.height / scale).is_near(1600.0 - solids[i].top, 2.0)
  }
}
