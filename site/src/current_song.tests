// The page's address, which names the song.
import test_tabs { BrowserTab, css, open_tab }
import ./helpers { FakeSpeaker, restart }
import ./song { Seed, Song }
import ./speaker { Speaker }

with test_tabs, Speaker = FakeSpeaker {}

test "an address with a bad song number still gives a song" {
  tab = open_tab("/?song={each("", "-1", "x", "1000000")}")
  expect tab.is_visible("Play") and speaker.Speaker.load.calls.size == 1
}

fn loaded_song() -> Seed {
  Speaker.load.calls.last()?.args.seed else panic("no song was loaded")
}

// Opens this address after another, which Back should return to.
fn open_second(address: Str) -> BrowserTab {
  tab = open_tab("/?before")
  tab.visit(address)
  tab
}

test "a new song is still there after a reload, and Back leaves the page" {
  tab = open_second("/?song=1")
  tab.click("Play")
  restart(tab, "New song")
  title = Song(loaded_song()).title
  expect tab.texts(css("h1")) == [title] and title != "Borrowed Bus Home"
  tab.reload()
  expect tab.texts(css("cite")) == [title]
  tab.back()
  expect tab.address() == "/?before"
}

type Move = play | start_over | new_song | reload

test "once a game starts the address names its song, and adds no step to Back" {
  tab = open_second(each("/", "/?song=1", "/?song=x", "/?from=a-friend"))
  for move in [each(Move.all), :new_song, :start_over] {
    if move == :reload {
      tab.reload()
      continue
    }

    if tab.is_visible("Play") { tab.click("Play") }
    if move != :play {
      restart(tab, if move == :new_song { "New song" } else { "Start over" })
    }

    expect "{tab.address()}&".contains("song={loaded_song()}&")
  }

  tab.back()
  expect tab.address() == "/?before"
}
