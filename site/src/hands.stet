// What the player is holding down. Several keys and fingers can work one control, which stays on
// until the last of them is lifted.
import ./run { Controls }

pub type Control = throw | brake
pub type Press = key(Text) | pointer(Int)

pub var held = Map<Press, Control>()

pub live controls = Controls { is_holding: is_held(:throw), is_braking: is_held(:brake) }

fn is_held(control: Control) -> Bool { @held.any((_, it) => it == control) }

pub fn press(take press: Press, control: Control) { @held[press] = control }
pub fn lift(press: Press) { _ = @held.swap_remove(press) }
pub fn lift_all() { @held = Map() }

// These are physical keys, so they're in the same place on every layout.
pub table control_of(code: Str) -> Control? {
  "Space" or "ArrowUp" or "KeyW" => :throw
  "ArrowDown" or "KeyS"          => :brake
  else                           => none
}
