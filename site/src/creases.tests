// What several hard catches leave on one tape, as a player at the page sees and hears it.
import test_tabs { BrowserTab, becomes_true, css, wait }
import ./autopilot
import ./helpers { FakeSpeaker, heard, play_as, play_through, start_game }
import ./recording
import ./run { Controls, Run }
import ./song { Song }
import ./speaker
import ./synth
import ./tape { Crease }

with test_tabs, speaker.Speaker = FakeSpeaker {}

// A try holds Throw from the first pencil, lets go and falls, and then catches hard.
table Try | hold: Duration | fall: Duration | is_braking: Bool | crease: Crease {
  a       | 800ms          | 300ms          | false            | Crease { from: 90_615, to: 169_668, tension: 157 }
  b       | 1200ms         | 500ms          | true             | Crease { from: 155_338, to: 268_476, tension: 223 }
  c       | 1000ms         | 700ms          | true             | Crease { from: 149_057, to: 295_015, tension: 258 }
  d       | 1400ms         | 600ms          | true             | Crease { from: 213_945, to: 260_716, tension: 135 }
}

fn make_tries(tries: [Try]) -> BrowserTab {
  tab = start_game(frame_rate: 50)
  for attempt in tries {
    wait_for_pencil(tab)
    tab.key_down("space")
    wait(attempt.hold)
    tab.key_up("space")
    wait(attempt.fall)
    if attempt.is_braking { tab.key_down("s") }
    tab.key_down("space")
    wait(900ms)
    tab.key_up("space")
    if attempt.is_braking { tab.key_up("s") }
  }

  tab
}

fn wait_for_pencil(tab: BrowserTab) {
  expect becomes_true(15s, () => tab.is_visible("Hold Throw to loop the ringed hook."))
}

// The song's first four seconds, which is as far as any try reaches, as a file.
fn opening(creases: [Crease]) -> List<u8> {
  recording.wav(synth.record(Song(1))[..4 * synth.sample_rate], creases)
}

test "a catch that overlaps an older crease leaves its own, and spares the song before it" {
  set_time_limit(120s)
  tab = make_tries([:a, :b])
  expect tab.texts(css("#advice")) == ["Hard catch! 223 g creased the song at 0:01.5."]
  expect tab.is_visible("2 creases") and tab.count(css(".strip .scar")) == 2
  expect heard().creases == [Try.a.crease, Try.b.crease]

  // The header is 44 bytes, and 1.55 seconds are 49,600 samples.
  untouched = 44 + 2 * 49_600
  expect opening(heard().creases)[..untouched] == opening([Try.a.crease])[..untouched]
}

test "the same catches in the other order leave the same creases and the same sound" {
  set_time_limit(120s)
  tab = make_tries([:b, :a])
  expect tab.texts(css("#advice")) == ["Hard catch! 157 g creased the song at 0:00.9."]
  expect tab.is_visible("2 creases") and heard().creases == [Try.b.crease, Try.a.crease]
  expect opening(heard().creases) == opening([Try.a.crease, Try.b.crease])
}

test "a light catch inside a deep crease is told and counted, and sounds no different" {
  set_time_limit(120s)
  tab = make_tries([:c, :d])
  expect tab.texts(css("#advice")) == ["Hard catch! 135 g creased the song at 0:02.1."]
  expect tab.is_visible("2 creases") and heard().creases == [Try.c.crease, Try.d.crease]
  expect opening(heard().creases) == opening([Try.c.crease])
}

test "the same catch twice leaves two creases, which sound like one" {
  set_time_limit(120s)
  tab = make_tries([:a, :a])
  expect tab.is_visible("2 creases") and heard().creases == [Try.a.crease, Try.a.crease]
  expect opening(heard().creases) == opening([Try.a.crease])
}

test "the tape player lists, counts and saves overlapping creases one by one" {
  set_time_limit(120s)
  tab = make_tries([:a, :b])
  wait_for_pencil(tab)
  _ = play_through(tab)
  wait(1s)
  expect tab.texts(css(".scars button")) == ["0:00.9 · 157 g", "0:01.5 · 223 g"]
  expect tab.is_visible("Lightly worn") and tab.texts(css("dl div"))[1] == "Creases 2"
  expect tab.texts(css("#best"))[0].ends_with("with 2 creases.")
  tab.click("Save your tape")
  wait(1s)
  [file] = tab.downloads()[..] else panic("there should be one download")
  expect file.body == recording.wav(synth.record(Song(1)), [Try.a.crease, Try.b.crease])
}

// A saved trip has only its count, and may be from when overlapping catches counted as one.
test "a saved best trip is kept when the same playing now counts more creases" {
  set_time_limit(120s)
  tab = make_tries([:a, :a])
  tab.store(:local, "side-a", `{"best":{"percent":98,"creases":1}}`)
  wait_for_pencil(tab)
  _ = play_through(tab)
  wait(1s)
  expect tab.texts(css("dd")) == ["98%", "2", "2"]
  expect tab.is_visible("Your best: 98% in tune, with 1 crease.")
}

// This player never brakes, so the song runs out, and from then on they catch late.
fn late_once_silent(run: Run) -> Controls {
  is_waiting = run.tape.supply == 0 and run.stance == :flying and run.body.velocity.y < 300.0
  Controls { is_holding: autopilot.controls(run).is_holding and not is_waiting }
}

test "each hard catch after the song has run out creases its last 3.5 cm" {
  set_time_limit(120s)
  tab = start_game()
  _ = play_as(tab, late_once_silent)
  wait(1s)
  expect tab.texts(css(".scars button")) == ["0:23.6 · 187 g", "0:23.6 · 213 g"]
  expect heard().creases.map(crease => (crease.from, crease.to))
    == [(2_365_000, 2_400_000), (2_365_000, 2_400_000)]
}
