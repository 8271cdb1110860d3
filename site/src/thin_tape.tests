// Choosing thin tape, and what a player at the page sees and hears of it.
import test_tabs { BrowserTab, css, open_tab, wait }
import ./autopilot
import ./helpers {
  FakeSpeaker, LateThrow, always_braking, bring_home, catch_hard, catch_of_157, first_trip, heard,
  is_in_card, is_in_card_above_buttons, numbers_in, open_page, position, progress, restart,
  start_game, throw_late,
}
import ./recording
import ./song { Song }
import ./speaker
import ./strip { time_at }
import ./synth
import ./tape { Stock }

with test_tabs, speaker.Speaker = FakeSpeaker {}

fn warns_of(tab: BrowserTab, grams: Int) -> Bool {
  tab.has_text(css(".hurt + dd"), "A catch of over {grams} g creases")
}

fn red_of(tab: BrowserTab, gauge: Str) -> (Text?, Text?) {
  red = css("{gauge} .too-hard")
  (tab.attribute(red, "x"), tab.attribute(red, "width"))
}

fn is_game_at(tab: BrowserTab, grams: Int) -> Bool {
  tab.texts(css("#limit")) == ["Creases over {grams} g"]
    and red_of(tab, "#gauge") == (some("{grams}"), some("{170 - grams}"))
}

test "the switch starts off, lasts through a reload, and chooses the tape of each later game" {
  tab = open_page()
  expect not tab.is_checked("Thin tape") and warns_of(tab, 130)
  tab.click("Play")
  expect is_game_at(tab, 130)
  tab.reload()
  tab.click("Thin tape")
  expect warns_of(tab, 110)
  tab.reload()
  expect tab.is_checked("Thin tape") and warns_of(tab, 110)
  tab.click("Play")
  expect is_game_at(tab, 110)
  for button in ["Start over", "New song"] {
    restart(tab, button)
    expect is_game_at(tab, 110)
  }

  tab.reload()
  tab.click("Thin tape")
  tab.reload()
  expect not tab.is_checked("Thin tape") and warns_of(tab, 130)
}

test "a game that's picked from the shelf follows the switch" {
  tab = open_page()
  tab.store(:local, "side-a", `{"best":{"percent":56,"creases":8}}`)
  tab.click("Thin tape")
  tab.click("Shelf")
  tab.click(css("#shelf li button"))
  expect is_game_at(tab, 110)
}

test "a trip keeps its tape when another tab works the switch" {
  tab = start_game(stock: :thin)
  other = open_tab("/")
  expect other.is_checked("Thin tape")
  other.click("Thin tape")
  wait(100ms)
  expect is_game_at(tab, 110)
  restart(tab, "Start over")
  expect is_game_at(tab, 130)
}

test "in a browser that can't save, the choice lasts for the visit" {
  tab = open_page()
  tab.set_storage_full(true)
  tab.click("Thin tape")
  tab.hide()
  tab.show()
  expect tab.is_checked("Thin tape") and warns_of(tab, 110) and tab.count(css("[role=alert]")) == 0
  tab.click("Play")
  expect is_game_at(tab, 110)
  restart(tab, "New song")
  expect is_game_at(tab, 110) and tab.stored(:local, "side-a-thin-tape") is none
}

test "a saved choice that can't be read is off, and the switch still works" {
  tab = open_page()
  tab.store(:local, "side-a-thin-tape", each("", "thin", "1", "null"))
  tab.reload()
  expect not tab.is_checked("Thin tape")
  tab.click("Thin tape")
  tab.reload()
  expect tab.is_checked("Thin tape")
}

test "the cassette behind the title stays on standard tape, on its next trip too" {
  set_time_limit(120s)
  var run = first_trip()
  while run.stance != :home { run.step(autopilot.controls(run)) }
  tab = open_page()
  tab.click("Thin tape")
  tab.reload()
  tab.set_frame_rate(10)
  for _ in 0..2 {
    wait(1s)
    expect position(tab).0 < 1000.0 and red_of(tab, ".stage") == (some("130"), some("40"))
    wait(Duration.from_ms((run.seconds * 1000.0).to_int_clamped(0, 120_000)) - 1s)
  }
}

test "both gauges are red from the limit, and their green stops short of it" {
  (stock, red, green_width) = each((Stock.standard, 130, "65.0"), (Stock.thin, 110, "59.0"))
  tab = start_game(stock: stock)
  tab.key_down("space")
  tab.key_down("s")
  wait(400ms)
  for gauge in ["#gauge", ".stage"] {
    expect red_of(tab, gauge) == (some("{red}"), some("{170 - red}"))
    expect tab.attribute(css("{gauge} .band"), "x") == "50.0"
    expect tab.attribute(css("{gauge} .band"), "width") == green_width
  }
}

// Makes the catch as `catch_hard` does, and reads the gauge in each of its frames. It gives the
// readings that were shown as over the limit, and then those that weren't.
fn read_catch(tab: BrowserTab, late: LateThrow) -> (List<Int>, List<Int>) {
  throw_late(tab, late)
  var over = List<Int>(), under = List<Int>()
  for _ in 0..45 {
    wait(20ms)
    over += numbers_in(tab, "#tension.over b")
    under += numbers_in(tab, "#tension:not(.over) b")
  }

  tab.key_up("space")
  (over, under)
}

// Each crease's ends, to the nearest hundredth of a second, and its grams.
fn creases_heard() -> List<(Int, Int, Int)> {
  heard().creases.map(it => ((it.from + 500) / 1000, (it.to + 500) / 1000, it.tension))
}

test "a catch of 123 g creases only thin tape, and leaves both in the same place" {
  late = LateThrow { hold: 800ms, fall: 160ms }
  standard = start_game(frame_rate: 50)
  (standard_over, standard_under) = read_catch(standard, late)
  expect standard_over == [] and standard_under.max() == 123
  expect creases_heard() == [] and standard.count(css("#worst, .mark")) == 0
  expect progress(standard) == ["0:02.1", "4% in tune", "0 creases"]
  place = position(standard)
  standard.click("Pause")

  thin = start_game(stock: :thin, frame_rate: 50)
  (over, under) = read_catch(thin, late)
  expect over == standard_under.filter(it => it > 110)
  expect under == standard_under.filter(it => it <= 110)
  expect creases_heard() == [(77, 141, 123)] and thin.texts(css("#worst")) == ["123 g"]
  expect thin.texts(css("#advice")) == ["Hard catch! 123 g creased the song at 0:00.7."]
  expect progress(thin) == ["0:02.1", "4% in tune", "1 crease"]
  expect position(thin) == place
}

test "a catch of 157 g creases more of a thin tape" {
  (stock, from, to) = each((Stock.standard, 91, 170), (Stock.thin, 88, 193))
  catch_hard(start_game(stock: stock, frame_rate: 50), catch_of_157)
  expect creases_heard() == [(from, to, 157)]
}

test "thin tape stands a catch of 109 g, and after Start over is creased by one of 137 g" {
  tab = start_game(stock: :thin, frame_rate: 50)
  (over, under) = read_catch(tab, LateThrow { hold: 800ms, fall: 100ms })
  expect over == [] and under.max() == 109
  expect creases_heard() == [] and tab.count(css("#worst, .mark")) == 0
  restart(tab, "Start over")
  catch_hard(tab, LateThrow { hold: 1s, fall: 200ms })
  expect creases_heard() == [(101, 182, 137)]
}

test "a trip on thin tape counts for the best, and the finish names the trip's tape" {
  set_time_limit(120s)
  tab = start_game(7, stock: :thin)
  tab.store(:local, "side-a-shelf", `{"entries":[{"song":7,"best":{"percent":80,"creases":2}}]}`)
  run = bring_home(tab, autopilot.controls)
  (percent, creases) = (run.tuning.percent(), run.tape.creases.size)
  expect percent > 80 and tab.is_visible("On thin tape") and tab.is_visible("A new best!")
  tab.click("Shelf")
  expect tab.texts(css("#shelf li"))
    == ["{Song(7).title} Song 7 {percent}%, {creases.with_noun("crease", "creases")}"]
  tab.click("Close the shelf")

  // The link is to the song alone.
  tab.click("Copy a link")
  expect tab.copied()?.ends_with("/?song=7") == true
  fresh = open_tab("/?song=7", browser: "a friend's")
  expect fresh.texts(css("cite")) == [Song(7).title] and not fresh.is_checked("Thin tape")
  fresh.close()

  tab.click("Thin tape")
  expect not tab.is_checked("Thin tape") and tab.is_visible("On thin tape")
  tab.click("Swing again")
  expect is_game_at(tab, 130)
  _ = bring_home(tab, autopilot.controls)
  tab.click("Thin tape")
  expect tab.is_checked("Thin tape") and not tab.is_visible("On thin tape")
  tab.click("New song")
  expect is_game_at(tab, 110)
}

test "a scar that only thin tape would have can be picked, heard and saved" {
  set_time_limit(120s)
  tab = start_game(stock: :thin)
  creases = bring_home(tab, always_braking).tape.creases
  light = creases.first_where(it => it.tension <= 130 and it.from > 100_000)
    else panic("the trip should have a light scar")

  // The switch is for the next game, and leaves this tape as it is.
  tab.click("Thin tape")
  tab.click("{time_at(light.from)} · {light.tension} g")
  expect heard().place == light.from - 100_000 and heard().creases == creases
  tab.click("Save your tape")
  wait(1s)
  [file] = tab.downloads()[..] else panic("there should be one download")
  samples = synth.record(Song(1))
  expect file.body == recording.wav(samples, creases)
  expect file.body != recording.wav(samples, creases.filter(it => it != light))
}

// The first of `buttons` comes just after the switch. This leaves the switch as it was.
fn expect_switch_works(tab: BrowserTab, buttons: [Str]) {
  was_on = tab.is_checked("Thin tape")
  for (width, height) in [(320, 568), (568, 320)] {
    tab.resize(width, height)
    tab.scroll_by(css(".insert"), 0.0, -1000.0)
    expect buttons.all(button => is_in_card(tab, button))
    tab.focus(buttons[0])
    tab.press("shift+tab")
    expect tab.is_focused("Thin tape") and is_in_card_above_buttons(tab, "Thin tape")
    tab.press("space")
    expect tab.is_checked("Thin tape") != was_on

    tab.scroll_by(css(".insert"), 0.0, -1000.0)
    tab.scroll_by(css(".insert"), 0.0, 1000.0)
    expect is_in_card_above_buttons(tab, "Thin tape")
    tab.tap("Thin tape")
    expect tab.is_checked("Thin tape") == was_on
  }
}

test "on a small phone, the switch works by touch or by the keys, and the buttons stay whole" {
  set_time_limit(300s)
  tab = open_page(has_touch: true, frame_rate: 4)
  expect_switch_works(tab, ["Play"])
  tab.tap("Thin tape")
  tab.tap("Play")
  _ = bring_home(tab, always_braking)
  expect tab.is_visible("On thin tape") and tab.count(css(".scars button")) > 0
  expect_switch_works(tab, ["Swing again", "New song"])
}
