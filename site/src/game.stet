// The state of the game, and the loop that moves it on.
import ./autopilot
import ./camera { Camera }
import ./current_song
import ./deck { Cue }
import ./double_click
import ./hands { Control, Press }
import ./notes { FloatingNote }
import ./point { Point, point }
import ./reel { Pitch }
import ./run { Controls, Run, step_seconds }
import ./song { Seed, Song }
import ./speaker
import ./tape { Stock }
import ./tape_switch

// After a longer gap than this, in seconds, the game carries on from where it was.
const longest_frame = 0.1

pub type Phase = title | playing | paused | finished

pub var phase = Phase.title
pub var trip = Run(current_song.bedroom)
pub var lens = Camera.framing(@trip)
pub var floating: List<FloatingNote> = []

var prefers_stillness = Window.matches_media("(prefers-reduced-motion: reduce)")

// What should be heard until the finish, where the tape player takes over.
pub live cue = Cue {
  place: @trip.tape.head(),
  speed: if @phase == :playing { @trip.reel.speed } else { 0.0 },
  creases: @trip.tape.creases,
  is_creasing: @phase == :playing and @trip.was_strained_within(longest_frame),
}

pub live is_under_way = @phase is :playing | :paused

// A game stands still until its song can be heard.
pub live is_threading = @is_under_way and speaker.is_preparing(current_song.seed)

// Starts from the first pencil, with a fresh copy of the song.
pub fn start() {
  reset(tape_switch.stock)
  @phase = :playing
  double_click.guard()
  current_song.put_in_address()
}

pub fn start_song(chosen: Seed) {
  current_song.choose(chosen)
  start()
}

pub fn start_new_song() { start_song(current_song.draw_another()) }

fn reset(stock: Stock) {
  @trip = Run(current_song.bedroom, stock: stock)
  @floating = []
  @lens = Camera.framing(@trip)
  hands.lift_all()
}

// A press of the throw control also ends a pause, so that the loop is never dropped by pausing.
pub fn press(take press: Press, control: Control) {
  if not @is_under_way { return }
  hands.press(press, control)
  if control == :throw and @phase == :paused { @phase = :playing }
}

pub fn pause() {
  if @phase == :playing { @phase = :paused }
}

// With a loop out, going on with nothing held would drop it.
pub live can_carry_on = @phase == :paused and @trip.stance is not :throwing(_) | :swinging

pub fn carry_on() {
  if @can_carry_on { @phase = :playing }
}

pub fn float_note(at: Point, pitch: Pitch) { @floating.push(FloatingNote { at, pitch }) }

// A key that's let go in another window is never reported.
task pause_when_away {
  loop {
    await Window.wait_for(["blur", "visibilitychange"])
    pause()
    hands.lift_all()
  }
}

// The card waits a moment, so that a thumb that's still playing doesn't hit one of its buttons.
task finish {
  run while @phase == :playing and @trip.stance == :home

  await sleep(900ms)
  @phase = :finished
}

task animate {
  run while @phase != :paused

  var last_frame = await Window.next_frame(), owed = 0.0
  loop {
    now = await Window.next_frame()

    seconds = min((now - last_frame) / 1000.0, longest_frame)
    last_frame = now
    head = @trip.tape.head()
    owed += seconds
    while owed >= step_seconds {
      step()
      owed -= step_seconds
    }

    notes.float_on(edit @floating, seconds)
    if notes.struck(current_song.music, head, @trip.tape.head()) is some(height) {
      float_note(@trip.body.at - point(70.0, height * 6.0), @trip.reel.pitch())
    }

    @lens.follow(@trip, seconds)
  }
}

// The autopilot plays behind the title, unless the person has asked for less motion.
fn step() {
  if @is_threading {
    @trip.stand_by(hands.controls)
  } else if @phase != :title {
    @trip.step(double_click.without_stray_throw(@trip))
  } else if @trip.stance == :home {
    reset(:standard)
  } else if not @prefers_stillness {
    @trip.step(autopilot.controls(@trip))
  }
}
