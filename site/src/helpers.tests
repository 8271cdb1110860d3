// What the tests share: ways to open the page, to play it and to read it back.
import test_tabs { BoundingBox, BrowserTab, becomes_true, css, open_blank_tab, wait }
import ./autopilot
import ./deck { Cue }
import ./routes
import ./run { Controls, Run }
import ./song { Seed }
import ./speaker { Speaker }
import ./tape { Stock }

// A song goes on loading for as long as `is_busy` is true.
pub data FakeSpeaker { is_busy: Bool = false, can_play: Bool = true }

pub FakeSpeaker is Speaker {
  fn load(self, _seed: Seed) -> Speaker.load {
    if @is_busy { return :timed_out }
    if @can_play { :loaded } else { :unavailable }
  }

  fn follow(self, _cue: Cue) {}
}

// A trip in song 1's room, at its start.
pub fn first_trip(stock: Stock = :standard) -> Run { Run(routes.room_for(1), stock: stock) }

// Opens a song's title. A test that plays for long is quicker at a low frame rate.
pub fn open_page(
  song: Seed = 1,
  window: (Int, Int)? = none,
  has_touch: Bool = false,
  frame_rate: Int? = none,
) -> BrowserTab {
  tab = open_blank_tab()
  if has_touch { tab.add_touch_screen() }
  if window is some((width, height)) { tab.resize(width, height) }
  tab.visit("/?song={song}")
  if frame_rate is some(rate) {
    tab.set_frame_rate(rate)

    // The page's first frame only starts its clock.
    wait(1s / rate)
  }

  tab
}

// Opens the page in the same way, and presses Play.
pub fn start_game(
  song: Seed = 1,
  stock: Stock = :standard,
  window: (Int, Int)? = none,
  has_touch: Bool = false,
  frame_rate: Int? = none,
) -> BrowserTab {
  tab = open_page(song, window: window, has_touch: has_touch, frame_rate: frame_rate)
  if stock == :thin { tab.click("Thin tape") }
  if has_touch { tab.tap("Play") } else { tab.click("Play") }
  tab
}

// Pauses, and presses Start over or New song.
pub fn restart(tab: BrowserTab, button: Str) {
  tab.click("Pause")
  tab.click(button)
}

// Hold Throw from the first pencil, let go and fall, and then throw again, with or without Brake.
pub data LateThrow { hold: Duration, fall: Duration, is_braking: Bool = false }

// These are named for the worst tension of their catches, at 50 frames a second.
pub const catch_of_157 = LateThrow { hold: 800ms, fall: 300ms }
pub const catch_of_258 = LateThrow { hold: 1s, fall: 700ms, is_braking: true }

// This ends just as the second throw starts, with its keys still down.
pub fn throw_late(tab: BrowserTab, late: LateThrow, key: Str = "space") {
  tab.key_down(key)
  wait(late.hold)
  tab.key_up(key)
  wait(late.fall)
  if late.is_braking { tab.key_down("s") }
  tab.key_down(key)
}

// This goes on to hold the catch for 0.9 s, and then lifts the keys.
pub fn catch_hard(tab: BrowserTab, late: LateThrow, key: Str = "space") {
  throw_late(tab, late, key: key)
  wait(900ms)
  tab.key_up(key)
  if late.is_braking { tab.key_up("s") }
}

// Waits out a drop, if there is one.
pub fn wait_for_pencil(tab: BrowserTab) {
  expect becomes_true(15s, () => tab.is_visible("Hold Throw to loop the ringed hook."))
}

// Plays to the end as the autopilot would, at 25 frames a second. The finish is still to come.
pub fn play_through(tab: BrowserTab) -> Run { play_as(tab, autopilot.controls) }

pub fn play_as(tab: BrowserTab, player: fn(Run) -> Controls) -> Run {
  play_until(tab, player, run => run.stance == :home)
}

// Plays to the end at ten frames a second, which is quicker, and waits for the finish.
pub fn bring_home(tab: BrowserTab, player: fn(Run) -> Controls) -> Run {
  run = play_until(tab, player, it => it.stance == :home, steps_a_frame: 25)
  expect run.stance == :home
  tab.set_frame_rate(4)
  wait(2s)
  run
}

pub fn always_braking(run: Run) -> Controls {
  Controls { ..autopilot.controls(run), is_braking: true }
}

// Plays from the first pencil by the keys, and then lifts them. The run that's returned has been
// given the same keys, so it says what the page should show.
pub fn play_until(
  tab: BrowserTab,
  player: fn(Run) -> Controls,
  is_done: fn(Run) -> Bool,
  steps_a_frame: Int = 10,
) -> Run {
  frame = 4ms * steps_a_frame
  tab.set_frame_rate(250 / steps_a_frame)
  wait(frame)
  stock: Stock = if tab.has_text(css("#limit"), "110 g") { :thin } else { :standard }
  var run = Run(routes.room_for(song_in_address(tab)), stock: stock), held = Controls {}, owed = 0ms
  while not is_done(run) and run.seconds < 120.0 {
    wanted = player(run)
    if wanted != held {
      wait(replace(edit owed, 0ms))
      set_key(tab, "space", held.is_holding, wanted.is_holding)
      set_key(tab, "s", held.is_braking, wanted.is_braking)
      held = wanted
    }

    owed += frame
    for _ in 0..steps_a_frame { run.step(held) }
  }

  wait(owed)
  set_key(tab, "space", held.is_holding, false)
  set_key(tab, "s", held.is_braking, false)
  run
}

fn song_in_address(tab: BrowserTab) -> Seed {
  address = tab.address()
  Seed(address.cut('=').1?.to_int() else panic("the address names no song"))
}

fn set_key(tab: BrowserTab, key: Str, was_down: Bool, is_down: Bool) {
  if is_down and not was_down { tab.key_down(key) }
  if was_down and not is_down { tab.key_up(key) }
}

// What the speaker was last told to play.
pub fn heard() -> Cue { Speaker.follow.calls.last()?.args.cue else Cue {} }

// Every room starts here.
pub const first_pencil = (400.0, 560.0)

// Where the cassette is drawn. Its transform begins "translate(X Y)".
pub fn position(tab: BrowserTab) -> (F64, F64) {
  transform = tab.attribute(css("#hero"), "transform") else panic("the cassette has no transform")
  [x, y, ..] = transform.replace("translate(", "").replace(")", "").words().list()[..]
    else panic("the transform has another form")
  (x.to_float() else panic("x is a number"), y.to_float() else panic("y is a number"))
}

pub fn has_loop(tab: BrowserTab) -> Bool { tab.attribute(css(".loop .song"), "points") != "" }

// The top panel's counter, score and count of creases.
pub fn progress(tab: BrowserTab) -> List<Text> { tab.texts(css("#progress span")) }

pub fn is_muted(tab: BrowserTab) -> Bool { tab.attribute("Mute", "aria-pressed") == "true" }

// The whole number that each match begins with, as in "157 g".
pub fn numbers_in(tab: BrowserTab, selector: Str) -> List<Int> {
  tab.texts(css(selector)).map(text => text.cut(' ').0.to_int() else panic("that isn't a number"))
}

// An attribute that's a number or a percentage.
pub fn measure(tab: BrowserTab, selector: Str, attribute: Str) -> F64 {
  tab.attribute(css(selector), attribute)?.replace("%", "").to_float()
    else panic("that isn't a number")
}

// The tension at which the main gauge's green starts, which shows how far the brake is on.
pub fn green_start(tab: BrowserTab) -> F64 { measure(tab, "#gauge .band", "x") }

// Where a gauge's red starts, and how wide it is.
pub fn red_of(tab: BrowserTab, gauge: Str) -> (Text?, Text?) {
  red = css("{gauge} .too-hard")
  (tab.attribute(red, "x"), tab.attribute(red, "width"))
}

// Whether the main gauge's words and its red both give this limit.
pub fn shows_limit(tab: BrowserTab, grams: Int) -> Bool {
  tab.texts(css("#limit")) == ["Creases over {grams} g"]
    and red_of(tab, "#gauge") == (some("{grams}"), some("{170 - grams}"))
}

pub fn is_inside(inner: BoundingBox, outer: BoundingBox) -> Bool {
  outer.x <= inner.x <= outer.x + outer.width - inner.width
    and outer.y <= inner.y <= outer.y + outer.height - inner.height
}

pub fn is_in_window(box: BoundingBox, window: (Int, Int)) -> Bool {
  is_inside(box, BoundingBox { x: 0.0, y: 0.0, width: F64(window.0), height: F64(window.1) })
}

pub fn is_in_card(tab: BrowserTab, target: Str) -> Bool {
  is_inside(tab.bounding_box(target), tab.bounding_box(css(".insert")))
}

// A card's buttons stay in sight, and the rest of it scrolls behind them.
pub fn is_in_card_above_buttons(tab: BrowserTab, target: Str) -> Bool {
  is_in_card(tab, target)
    and not tab.bounding_box(target).overlaps(tab.bounding_box(css(".insert > footer")))
}
