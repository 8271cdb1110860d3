// The game's phases, and the trip that's being played or shown. frames.stet moves it on.
import ./autopilot
import ./camera { Camera }
import ./current_song
import ./double_click
import ./floating_notes
import ./hands { Control, Press }
import ./run { Run }
import ./song { Seed }
import ./speaker
import ./tape { Stock }
import ./tape_switch

pub type Phase = title | playing | paused | finished

pub var phase = Phase.title
pub var trip = Run(current_song.bedroom)
pub var lens = Camera.framing(@trip)

var prefers_stillness = Window.matches_media("(prefers-reduced-motion: reduce)")

pub live is_under_way = @phase is :playing | :paused

// A game stands still until its song can be heard.
pub live is_threading = @is_under_way and speaker.is_preparing(current_song.seed)

// Starts from the first pencil, with a fresh copy of the song.
pub fn start() {
  reset(tape_switch.stock)
  @phase = :playing
  double_click.guard()
  current_song.put_in_address()
}

pub fn start_song(chosen: Seed) {
  current_song.choose(chosen)
  start()
}

pub fn start_new_song() { start_song(current_song.draw_another()) }

fn reset(stock: Stock) {
  @trip = Run(current_song.bedroom, stock: stock)
  @lens = Camera.framing(@trip)
  floating_notes.clear()
  hands.lift_all()
}

// A press of the throw control also ends a pause, so that the loop is never dropped by pausing.
pub fn press(take press: Press, control: Control) {
  if not @is_under_way { return }
  hands.press(press, control)
  if control == :throw { resume() }
}

pub fn pause() {
  if @phase == :playing { @phase = :paused }
}

pub fn resume() {
  if @phase == :paused { @phase = :playing }
}

// The card waits a moment, so that a thumb that's still playing doesn't hit one of its buttons.
task finish {
  run while @phase == :playing and @trip.stance == :home

  await sleep(900ms)
  @phase = :finished
}

// The autopilot plays behind the title, unless the person has asked for less motion.
pub fn step() {
  if @is_threading {
    @trip.stand_by(hands.controls)
  } else if @phase != :title {
    @trip.step(double_click.without_stray_throw(@trip))
  } else if @trip.stance == :home {
    reset(:standard)
  } else if not @prefers_stillness {
    @trip.step(autopilot.controls(@trip))
  }
}

pub fn move_camera(seconds: F64) { @lens.follow(@trip, seconds) }
