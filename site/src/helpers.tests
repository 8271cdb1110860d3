import test_tabs { BrowserTab, css, open_blank_tab, wait }
import ./autopilot
import ./deck { Cue }
import ./routes
import ./run { Controls, Run }
import ./song { Seed }
import ./speaker { Speaker }
import ./tape { Stock }

// A song goes on loading for as long as `is_busy` is true.
pub data FakeSpeaker { is_busy: Bool = false, can_play: Bool = true }

pub FakeSpeaker is Speaker {
  fn load(self, _seed: Seed) -> Speaker.load {
    if @is_busy { return :timed_out }
    if @can_play { :loaded } else { :unavailable }
  }

  fn follow(self, _cue: Cue) {}
}

// A trip in song 1's room, at its start.
pub fn first_trip(stock: Stock = :standard) -> Run { Run(routes.room_for(1), stock: stock) }

// What the speaker was last told to play.
pub fn heard() -> Cue { Speaker.follow.calls.last()?.args.cue else Cue {} }

// Where the cassette is drawn. Its transform begins "translate(X Y)".
pub fn position(tab: BrowserTab) -> (F64, F64) {
  transform = tab.attribute(css("#hero"), "transform") else panic("the cassette has no transform")
  [x, y, ..] = transform.replace("translate(", "").replace(")", "").words().list()[..]
    else panic("the transform has another form")
  (x.to_float() else panic("x is a number"), y.to_float() else panic("y is a number"))
}

// Opens a song's title. A test that plays for long is quicker at a low frame rate.
pub fn open_page(
  song: Seed = 1,
  window: (Int, Int)? = none,
  has_touch: Bool = false,
  frame_rate: Int? = none,
) -> BrowserTab {
  tab = open_blank_tab()
  if has_touch { tab.add_touch_screen() }
  if window is some((width, height)) { tab.resize(width, height) }
  tab.visit("/?song={song}")
  if frame_rate is some(rate) {
    tab.set_frame_rate(rate)

    // The page's first frame only starts its clock.
    wait(1s / rate)
  }

  tab
}

// Opens the page in the same way, and presses Play.
pub fn start_game(
  song: Seed = 1,
  stock: Stock = :standard,
  window: (Int, Int)? = none,
  has_touch: Bool = false,
  frame_rate: Int? = none,
) -> BrowserTab {
  tab = open_page(song, window: window, has_touch: has_touch, frame_rate: frame_rate)
  if stock == :thin { tab.click("Thin tape") }
  if has_touch { tab.tap("Play") } else { tab.click("Play") }
  tab
}

// Pauses, and presses Start over or New song.
pub fn restart(tab: BrowserTab, button: Str) {
  tab.click("Pause")
  tab.click(button)
}

// Falls from the first lamp, catches it again with the brake on, and then lets go of both keys.
pub fn catch_hard(tab: BrowserTab) {
  tab.key_down("space")
  wait(1s)
  tab.key_up("space")
  wait(700ms)
  tab.key_down("down")
  tab.key_down("space")
  wait(900ms)
  tab.key_up("space")
  tab.key_up("down")
}

// Plays to the end as the autopilot would. A rough player drops the cassette once, keeps the brake
// on and catches late.
pub fn play_through(tab: BrowserTab, is_rough: Bool = false) -> Run {
  play_as(tab, run => if is_rough { rough_controls(run) } else { autopilot.controls(run) })
}

fn rough_controls(run: Run) -> Controls {
  is_waiting = run.stance == :flying and (run.body.velocity.y < 230.0 or run.drops == 0)
  Controls { is_holding: autopilot.controls(run).is_holding and not is_waiting, is_braking: true }
}

pub fn play_as(tab: BrowserTab, player: fn(Run) -> Controls, steps_a_frame: Int = 10) -> Run {
  play_until(tab, player, run => run.stance == :home, steps_a_frame: steps_a_frame)
}

// Plays from the first pencil by the keys, and then lifts them. The run that's returned has been
// given the same keys, so it says what the page should show.
pub fn play_until(
  tab: BrowserTab,
  player: fn(Run) -> Controls,
  is_done: fn(Run) -> Bool,
  steps_a_frame: Int = 10,
) -> Run {
  frame = 4ms * steps_a_frame
  tab.set_frame_rate(250 / steps_a_frame)
  wait(frame)
  stock: Stock = if tab.has_text(css("#limit"), "110 g") { :thin } else { :standard }
  var run = Run(routes.room_for(song_in_address(tab)), stock: stock), held = Controls {}, owed = 0ms
  while not is_done(run) and run.seconds < 120.0 {
    wanted = player(run)
    if wanted != held {
      wait(replace(edit owed, 0ms))
      set_key(tab, "space", held.is_holding, wanted.is_holding)
      set_key(tab, "s", held.is_braking, wanted.is_braking)
      held = wanted
    }

    owed += frame
    for _ in 0..steps_a_frame { run.step(held) }
  }

  wait(owed)
  set_key(tab, "space", held.is_holding, false)
  set_key(tab, "s", held.is_braking, false)
  run
}

fn song_in_address(tab: BrowserTab) -> Seed {
  address = tab.address()
  Seed(address.cut('=').1?.to_int() else panic("the address names no song"))
}

fn set_key(tab: BrowserTab, key: Str, was_down: Bool, is_down: Bool) {
  if is_down and not was_down { tab.key_down(key) }
  if was_down and not is_down { tab.key_up(key) }
}
