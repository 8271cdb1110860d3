// Choosing thin tape, and what a player at the page sees and hears of it.
import test_tabs { BrowserTab, css, open_tab, wait }
import ./autopilot
import ./helpers { FakeSpeaker, first_trip, heard, position, start_game }
import ./speaker
import ./tape { Stock }

with test_tabs, speaker.Speaker = FakeSpeaker {}

fn warns_of(tab: BrowserTab, grams: Int) -> Bool {
  tab.has_text(css(".hurt + dd"), "A catch of over {grams} g creases")
}

fn red_of(tab: BrowserTab, gauge: Str) -> (Text?, Text?) {
  red = css("{gauge} .too-hard")
  (tab.attribute(red, "x"), tab.attribute(red, "width"))
}

fn is_game_at(tab: BrowserTab, grams: Int) -> Bool {
  tab.texts(css("#limit")) == ["Creases over {grams} g"]
    and red_of(tab, "#gauge") == (some("{grams}"), some("{170 - grams}"))
}

fn restart(tab: BrowserTab, button: Str) {
  tab.click("Pause")
  tab.click(button)
}

test "the switch starts off, lasts through a reload, and chooses the tape of each later game" {
  tab = open_tab("/?song=1")
  expect not tab.is_checked("Thin tape") and warns_of(tab, 130)
  tab.click("Play")
  expect is_game_at(tab, 130)
  tab.reload()
  tab.click("Thin tape")
  expect warns_of(tab, 110)
  tab.reload()
  expect tab.is_checked("Thin tape") and warns_of(tab, 110)
  tab.click("Play")
  expect is_game_at(tab, 110)
  for button in ["Start over", "New song"] {
    restart(tab, button)
    expect is_game_at(tab, 110)
  }

  tab.reload()
  tab.click("Thin tape")
  tab.reload()
  expect not tab.is_checked("Thin tape") and warns_of(tab, 130)
}

test "a game that's picked from the shelf follows the switch" {
  tab = open_tab("/?song=1")
  tab.store(:local, "side-a", `{"best":{"percent":56,"creases":8}}`)
  tab.click("Thin tape")
  tab.click("Shelf")
  tab.click(css("#shelf li button"))
  expect is_game_at(tab, 110)
}

test "a trip keeps its tape when another tab works the switch" {
  tab = start_game(stock: :thin)
  other = open_tab("/")
  expect other.is_checked("Thin tape")
  other.click("Thin tape")
  wait(100ms)
  expect is_game_at(tab, 110)
  restart(tab, "Start over")
  expect is_game_at(tab, 130)
}

test "in a browser that can't save, the choice lasts for the visit" {
  tab = open_tab("/?song=1")
  tab.set_storage_full(true)
  tab.click("Thin tape")
  tab.hide()
  tab.show()
  expect tab.is_checked("Thin tape") and warns_of(tab, 110) and tab.count(css("[role=alert]")) == 0
  tab.click("Play")
  expect is_game_at(tab, 110)
  restart(tab, "New song")
  expect is_game_at(tab, 110) and tab.stored(:local, "side-a-thin-tape") is none
}

test "a saved choice that can't be read is off, and the switch still works" {
  tab = open_tab("/?song=1")
  tab.store(:local, "side-a-thin-tape", each("", "thin", "1", "null"))
  tab.reload()
  expect not tab.is_checked("Thin tape")
  tab.click("Thin tape")
  tab.reload()
  expect tab.is_checked("Thin tape")
}

test "the cassette behind the title stays on standard tape, on its next trip too" {
  set_time_limit(120s)
  var run = first_trip()
  while run.stance != :home { run.step(autopilot.controls(run)) }
  tab = open_tab("/?song=1")
  tab.click("Thin tape")
  tab.reload()
  tab.set_frame_rate(10)
  for _ in 0..2 {
    wait(1s)
    expect position(tab).0 < 1000.0 and red_of(tab, ".stage") == (some("130"), some("40"))
    wait(Duration.from_ms((run.seconds * 1000.0).to_int_clamped(0, 120_000)) - 1s)
  }
}

test "both gauges are red from the limit, and their green stops short of it" {
  (stock, red, green_width) = each((Stock.standard, 130, "65.0"), (Stock.thin, 110, "59.0"))
  tab = start_game(stock: stock)
  tab.key_down("space")
  tab.key_down("s")
  wait(400ms)
  for gauge in ["#gauge", ".stage"] {
    expect red_of(tab, gauge) == (some("{red}"), some("{170 - red}"))
    expect tab.attribute(css("{gauge} .band"), "x") == "50.0"
    expect tab.attribute(css("{gauge} .band"), "width") == green_width
  }
}

// Holds Throw, lets go, and holds it for 0.9 s more. It gives the readings that were shown as over
// the limit, and then those that weren't.
fn catch_after(tab: BrowserTab, hold: Duration, fall: Duration) -> (List<Int>, List<Int>) {
  tab.set_frame_rate(50)
  wait(100ms)
  tab.key_down("space")
  wait(hold)
  tab.key_up("space")
  wait(fall)
  tab.key_down("space")
  var over = List<Int>(), under = List<Int>()
  for _ in 0..45 {
    wait(20ms)
    over += grams_in(tab, "#tension.over b")
    under += grams_in(tab, "#tension:not(.over) b")
  }

  tab.key_up("space")
  (over, under)
}

fn grams_in(tab: BrowserTab, selector: Str) -> List<Int> {
  tab.texts(css(selector)).filter_map(text => text.cut(' ').0.to_int())
}

// Each crease's ends, to the nearest hundredth of a second, and its grams.
fn creases_heard() -> List<(Int, Int, Int)> {
  heard().creases.map(it => ((it.from + 500) / 1000, (it.to + 500) / 1000, it.tension))
}

test "a catch of 123 g creases only thin tape, and leaves both in the same place" {
  standard = start_game()
  (standard_over, standard_under) = catch_after(standard, 800ms, 160ms)
  expect standard_over == [] and standard_under.max() == 123
  expect creases_heard() == [] and standard.count(css("#worst, .mark")) == 0
  expect standard.texts(css("#progress span")) == ["0:02.1", "4% in tune", "0 creases"]
  place = position(standard)
  standard.click("Pause")

  thin = start_game(stock: :thin)
  (over, under) = catch_after(thin, 800ms, 160ms)
  expect over == standard_under.filter(it => it > 110)
  expect under == standard_under.filter(it => it <= 110)
  expect creases_heard() == [(77, 141, 123)] and thin.texts(css("#worst")) == ["123 g"]
  expect thin.texts(css("#advice")) == ["Hard catch! 123 g creased the song at 0:00.7."]
  expect thin.texts(css("#progress span")) == ["0:02.1", "4% in tune", "1 crease"]
  expect position(thin) == place
}

test "a catch of 157 g creases more of a thin tape" {
  (stock, from, to) = each((Stock.standard, 91, 170), (Stock.thin, 88, 193))
  _ = catch_after(start_game(stock: stock), 800ms, 300ms)
  expect creases_heard() == [(from, to, 157)]
}

test "thin tape stands a catch of 109 g, and after Start over is creased by one of 137 g" {
  tab = start_game(stock: :thin)
  (over, under) = catch_after(tab, 800ms, 100ms)
  expect over == [] and under.max() == 109
  expect creases_heard() == [] and tab.count(css("#worst, .mark")) == 0
  restart(tab, "Start over")
  _ = catch_after(tab, 1s, 200ms)
  expect creases_heard() == [(101, 182, 137)]
}
