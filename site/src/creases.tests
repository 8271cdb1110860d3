// What hard catches leave on either tape, as a player at the page sees and hears it.
import test_tabs { BrowserTab, css, wait }
import ./autopilot
import ./helpers {
  FakeSpeaker, LateThrow, catch_hard, catch_of_157, catch_of_258, heard, numbers_in, play_as,
  play_through, position, progress, restart, start_game, throw_late, wait_for_pencil,
}
import ./recording
import ./run { Controls, Run }
import ./song { Song }
import ./speaker
import ./synth
import ./tape { Crease, Stock }

with test_tabs, speaker.Speaker = FakeSpeaker {}

// Hard catches from the first pencil, and the crease that each leaves.
table Try | throw: LateThrow | crease: Crease {
  a       | catch_of_157     | Crease { from: 90_615, to: 169_668, tension: 157 }
  b       | LateThrow { hold: 1200ms, fall: 500ms, is_braking: true } | Crease { from: 155_338, to: 268_476, tension: 223 }
  c       | catch_of_258     | Crease { from: 149_057, to: 295_015, tension: 258 }
  d       | LateThrow { hold: 1400ms, fall: 600ms, is_braking: true } | Crease { from: 213_945, to: 260_716, tension: 135 }
}

fn game_after(tries: [Try]) -> BrowserTab {
  tab = start_game(frame_rate: 50)
  for attempt in tries {
    wait_for_pencil(tab)
    catch_hard(tab, attempt.throw)
  }

  tab
}

// The song's first four seconds, which is as far as any try reaches, as a file.
fn opening(creases: [Crease]) -> List<u8> {
  recording.wav(synth.record(Song(1))[..4 * synth.sample_rate], creases)
}

test "a catch that overlaps an older crease leaves its own, and spares the song before it" {
  set_time_limit(120s)
  tab = game_after([:a, :b])
  expect tab.texts(css("#advice")) == ["Hard catch! 223 g creased the song at 0:01.5."]
  expect tab.is_visible("2 creases") and tab.count(css(".strip .scar")) == 2
  expect heard().creases == [Try.a.crease, Try.b.crease]

  // The header is 44 bytes, and 1.55 seconds are 49,600 samples.
  untouched = 44 + 2 * 49_600
  expect opening(heard().creases)[..untouched] == opening([Try.a.crease])[..untouched]
}

test "two overlapping catches leave the same creases and the same sound in either order" {
  set_time_limit(120s)
  tab = game_after([:b, :a])
  expect tab.texts(css("#advice")) == ["Hard catch! 157 g creased the song at 0:00.9."]
  expect tab.is_visible("2 creases") and heard().creases == [Try.b.crease, Try.a.crease]
  expect opening(heard().creases) == opening([Try.a.crease, Try.b.crease])
}

test "a light catch inside a deep crease is told and counted, and sounds no different" {
  set_time_limit(120s)
  tab = game_after([:c, :d])
  expect tab.texts(css("#advice")) == ["Hard catch! 135 g creased the song at 0:02.1."]
  expect tab.is_visible("2 creases") and heard().creases == [Try.c.crease, Try.d.crease]
  expect opening(heard().creases) == opening([Try.c.crease])
}

test "the same catch twice leaves two creases, which sound like one" {
  set_time_limit(120s)
  tab = game_after([:a, :a])
  expect tab.is_visible("2 creases") and heard().creases == [Try.a.crease, Try.a.crease]
  expect opening(heard().creases) == opening([Try.a.crease])
}

test "the tape player lists, counts and saves overlapping creases one by one" {
  set_time_limit(120s)
  tab = game_after([:a, :b])
  wait_for_pencil(tab)
  _ = play_through(tab)
  wait(1s)
  expect tab.texts(css(".scars button")) == ["0:00.9 · 157 g", "0:01.5 · 223 g"]
  expect tab.is_visible("Lightly worn") and tab.texts(css("dl div"))[1] == "Creases 2"
  expect tab.texts(css("#best"))[0].ends_with("with 2 creases.")
  tab.click("Save your tape")
  wait(1s)
  [file] = tab.downloads()[..] else panic("there should be one download")
  expect file.body == recording.wav(synth.record(Song(1)), [Try.a.crease, Try.b.crease])
}

// A saved trip has only its count, and may be from when overlapping catches counted as one.
test "a saved best trip is kept when the same playing now counts more creases" {
  set_time_limit(120s)
  tab = game_after([:a, :a])
  tab.store(:local, "side-a", `{"best":{"percent":98,"creases":1}}`)
  wait_for_pencil(tab)
  _ = play_through(tab)
  wait(1s)
  expect tab.texts(css("dd")) == ["98%", "2", "2"]
  expect tab.is_visible("Your best: 98% in tune, with 1 crease.")
}

// This player never brakes, so the song runs out, and from then on they catch late.
fn late_once_silent(run: Run) -> Controls {
  is_waiting = run.tape.supply == 0 and run.stance == :flying and run.body.velocity.y < 300.0
  Controls { is_holding: autopilot.controls(run).is_holding and not is_waiting }
}

test "each hard catch after the song has run out creases its last 3.5 cm" {
  set_time_limit(120s)
  tab = start_game()
  _ = play_as(tab, late_once_silent)
  wait(1s)
  expect tab.texts(css(".scars button")) == ["0:23.6 · 187 g", "0:23.6 · 213 g"]
  expect heard().creases.map(crease => (crease.from, crease.to))
    == [(2_365_000, 2_400_000), (2_365_000, 2_400_000)]
}

// Makes the catch as `catch_hard` does, and reads the gauge in each of its frames. It gives the
// readings that were shown as over the limit, and then those that weren't.
fn read_catch(tab: BrowserTab, late: LateThrow) -> (List<Int>, List<Int>) {
  throw_late(tab, late)
  var over = List<Int>(), under = List<Int>()
  for _ in 0..45 {
    wait(20ms)
    over += numbers_in(tab, "#tension.over b")
    under += numbers_in(tab, "#tension:not(.over) b")
  }

  tab.key_up("space")
  (over, under)
}

// Each crease's ends, to the nearest hundredth of a second, and its grams.
fn creases_heard() -> List<(Int, Int, Int)> {
  heard().creases.map(it => ((it.from + 500) / 1000, (it.to + 500) / 1000, it.tension))
}

test "a catch of 123 g creases only thin tape, and leaves both in the same place" {
  late = LateThrow { hold: 800ms, fall: 160ms }
  standard = start_game(frame_rate: 50)
  (standard_over, standard_under) = read_catch(standard, late)
  expect standard_over == [] and standard_under.max() == 123
  expect creases_heard() == [] and standard.count(css("#worst, .mark")) == 0
  expect progress(standard) == ["0:02.1", "4% in tune", "0 creases"]
  place = position(standard)
  standard.click("Pause")

  thin = start_game(stock: :thin, frame_rate: 50)
  (over, under) = read_catch(thin, late)
  expect over == standard_under.filter(it => it > 110)
  expect under == standard_under.filter(it => it <= 110)
  expect creases_heard() == [(77, 141, 123)] and thin.texts(css("#worst")) == ["123 g"]
  expect thin.texts(css("#advice")) == ["Hard catch! 123 g creased the song at 0:00.7."]
  expect progress(thin) == ["0:02.1", "4% in tune", "1 crease"]
  expect position(thin) == place
}

test "a catch of 157 g creases more of a thin tape" {
  (stock, from, to) = each((Stock.standard, 91, 170), (Stock.thin, 88, 193))
  catch_hard(start_game(stock: stock, frame_rate: 50), catch_of_157)
  expect creases_heard() == [(from, to, 157)]
}

test "thin tape stands a catch of 109 g, and after Start over is creased by one of 137 g" {
  tab = start_game(stock: :thin, frame_rate: 50)
  (over, under) = read_catch(tab, LateThrow { hold: 800ms, fall: 100ms })
  expect over == [] and under.max() == 109
  expect creases_heard() == [] and tab.count(css("#worst, .mark")) == 0
  restart(tab, "Start over")
  catch_hard(tab, LateThrow { hold: 1s, fall: 200ms })
  expect creases_heard() == [(101, 182, 137)]
}
