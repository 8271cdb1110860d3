import test_tabs { BrowserTab, css, open_tab, wait }
import ./autopilot
import ./deck
import ./helpers {
  FakeSpeaker, always_braking, bring_home, catch_hard, catch_of_157, heard, is_muted, play_as,
  play_through, shows_limit, start_game, wait_for_pencil,
}
import ./recording
import ./run { Controls, Run }
import ./song { Song }
import ./speaker
import ./synth

with test_tabs, speaker.Speaker = FakeSpeaker {}

test "a clean trip ends with the player rewinding, and playing the whole song" {
  set_time_limit(120s)
  tab = start_game()
  tab.store(:local, "side-a", `{"best":{"percent":90,"creases":0}}`)
  run = play_through(tab)
  expect run.tuning.percent() > 90 and not tab.is_visible("Swing again")
  wait(1s)
  expect tab.texts(css("dl div"))
    == ["Heard in tune {run.tuning.percent()}%", "Creases 0", "Drops 0"]
  expect tab.is_visible("Mint condition") and tab.count(css(".scars")) == 0
  expect tab.is_visible("Your best: {run.tuning.percent()}% in tune, with 0 creases.")

  // A late press of Space mustn't start another game.
  tab.press("space")
  wait(200ms)
  expect heard().speed == -14.0
  wait(2s)
  expect heard().speed == 1.0 and heard().place < 100_000
  expect tab.count(css(".quaver")) > 0
  wait(24s)
  expect heard().speed == 0.0 and tab.is_visible("0:24.0 of 0:24.0")
  tab.click("Play the tape")
  wait(1s)
  tab.click("Pause the tape")
  expect heard().speed == 0.0 and tab.is_visible("0:01.0 of 0:24.0")
  tab.type("Place in the song", "125")
  expect heard().speed == 1.0 and heard().place == 1_250_000
}

// Drops the cassette once, keeps the brake on and catches late.
fn rough_controls(run: Run) -> Controls {
  is_waiting = run.stance == :flying and (run.body.velocity.y < 230.0 or run.drops == 0)
  Controls { is_holding: autopilot.controls(run).is_holding and not is_waiting, is_braking: true }
}

test "a rough trip is played with every scar in its place, and each can be picked" {
  set_time_limit(120s)
  tab = start_game()
  tab.store(:local, "side-a", `{"best":{"percent":90,"creases":1}}`)
  run = play_as(tab, rough_controls)
  creases = run.tape.creases.sorted_by(crease => crease.from)
  wait(4s)
  expect creases.size >= 3 and heard().creases == run.tape.creases
  expect tab.texts(css("dd")) == ["{run.tuning.percent()}%", "{creases.size}", "1"]
  labels = creases.map(crease => "{time_at(crease.from)} · {crease.tension} g")
  expect tab.texts(css(".scars button")) == labels

  // The switch leaves the scars out for comparison, and picking one brings them back.
  tab.click("Scars")
  expect heard().creases.is_empty() and tab.count(css(".strip .scar")) == 0
  tab.click(labels[2])
  expect heard().place == creases[2].from - 100_000 and heard().creases == run.tape.creases
  wait(1100ms)
  expect tab.texts(css(".sounding")).has(labels[2])

  expect tab.is_visible("Your best: 90% in tune, with 1 crease.")
  tab.click("Copy a link")
  expect tab.copied()?.ends_with("/?song=1") == true
  tab.click("Save your tape")
  wait(1s)
  [file] = tab.downloads()[..] else panic("there should be one download")
  expect file.name == "Borrowed Bus Home.wav" and file.body.size == 44 + 24 * 32_000 * 2
  expect file.body == recording.wav(synth.record(Song(1)), run.tape.creases)

  tab.click("Swing again")
  expect heard() == deck.Cue {} and tab.is_visible("0 creases")
}

// Makes the catch of 157 g, waits for the drop, and goes on to the finish with no other crease.
fn bring_home_one_scar(tab: BrowserTab) {
  tab.set_frame_rate(50)
  wait(500ms)
  catch_hard(tab, catch_of_157)
  wait_for_pencil(tab)
  _ = bring_home(tab, autopilot.controls)
  expect tab.texts(css(".scars button")) == ["0:00.9 · 157 g"]
}

test "the notes that rise from the tape player are crooked just on a scar that can be heard" {
  set_time_limit(120s)
  tab = start_game()
  bring_home_one_scar(tab)
  tab.set_frame_rate(50)
  tab.click("Pause the tape")
  wait(3s)
  tab.click("0:00.9 · 157 g")
  expect tab.is_visible("0:00.0 of 0:24.0") and heard().speed == 1.0
  has_scars = each(true, false)
  if not has_scars { tab.click("Scars") }
  wait(1800ms)
  expect tab.is_visible("0:01.8 of 0:24.0") and tab.count(css(".quaver")) > 2
  expect tab.count(css(".quaver[transform$='rotate(50)']")) == if has_scars { 2 } else { 0 }
}

test "Scars is back on at the next finish, and Mute lasts until a reload" {
  set_time_limit(300s)
  tab = start_game()
  bring_home_one_scar(tab)
  tab.click("Scars")
  expect not tab.is_checked("Scars")
  tab.click("Mute")
  tab.click("Swing again")
  expect is_muted(tab)
  bring_home_one_scar(tab)
  expect tab.is_checked("Scars") and is_muted(tab)
  tab.reload()
  tab.click("Play")
  expect not is_muted(tab)
}

test "a trip on thin tape counts for the best, and the finish names the trip's tape" {
  set_time_limit(120s)
  tab = start_game(7, stock: :thin)
  tab.store(:local, "side-a-shelf", `{"entries":[{"song":7,"best":{"percent":80,"creases":2}}]}`)
  run = bring_home(tab, autopilot.controls)
  (percent, creases) = (run.tuning.percent(), run.tape.creases.size)
  expect percent > 80 and tab.is_visible("On thin tape") and tab.is_visible("A new best!")
  tab.click("Shelf")
  expect tab.texts(css("#shelf li"))
    == ["{Song(7).title} Song 7 {percent}%, {creases.with_noun("crease", "creases")}"]
  tab.click("Close the shelf")

  // The link is to the song alone.
  tab.click("Copy a link")
  expect tab.copied()?.ends_with("/?song=7") == true
  fresh = open_tab("/?song=7", browser: "a friend's")
  expect fresh.texts(css("cite")) == [Song(7).title] and not fresh.is_checked("Thin tape")
  fresh.close()

  tab.click("Thin tape")
  expect not tab.is_checked("Thin tape") and tab.is_visible("On thin tape")
  tab.click("Swing again")
  expect shows_limit(tab, 130)
  _ = bring_home(tab, autopilot.controls)
  tab.click("Thin tape")
  expect tab.is_checked("Thin tape") and not tab.is_visible("On thin tape")
  tab.click("New song")
  expect shows_limit(tab, 110)
}

test "a scar that only thin tape would have can be picked, heard and saved" {
  set_time_limit(120s)
  tab = start_game(stock: :thin)
  creases = bring_home(tab, always_braking).tape.creases
  light = creases.first_where(it => it.tension <= 130 and it.from > 100_000)
    else panic("the trip should have a light scar")

  // The switch is for the next game, and leaves this tape as it is.
  tab.click("Thin tape")
  tab.click("{time_at(light.from)} · {light.tension} g")
  expect heard().place == light.from - 100_000 and heard().creases == creases
  tab.click("Save your tape")
  wait(1s)
  [file] = tab.downloads()[..] else panic("there should be one download")
  samples = synth.record(Song(1))
  expect file.body == recording.wav(samples, creases)
  expect file.body != recording.wav(samples, creases.filter(it => it != light))
}
