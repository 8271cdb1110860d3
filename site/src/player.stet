// The state of the tape player, from the cassette's arrival until the next game.
import ./deck { Cue }
import ./game
import ./playback { Playback }
import ./tape { Tape }

pub var machine = Playback(Tape())
pub var has_scars = true

pub live cue = Cue {
  place: @machine.tape.head(),
  speed: @machine.speed(),
  creases: if @has_scars { @machine.tape.creases } else { [] },
}

pub fn toggle() { @machine.toggle() }
pub fn play_from(place: Int) { @machine.play_from(place) }
pub fn set_scars(has_scars: Bool) { @has_scars = has_scars }

task play {
  run while game.phase == :finished

  @machine = Playback(game.trip.tape)
  @has_scars = true
  var last_frame = await Window.next_frame()
  loop {
    // The deck plays on while the tab is hidden, so a long gap counts in full.
    now = await Window.next_frame()
    @machine.advance((now - last_frame) / 1000.0)
    last_frame = now
  }
}
