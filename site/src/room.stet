// Where everything is in a bedroom. The ceiling is at y = 0.
import ./point { Point, point }

pub const floor = 1600.0

// A loop can be thrown this far. The tape's leader has to be twice as long.
pub const reach = 800.0

pub type Fixture =
  | pencil
  | pendant
  | lantern
  | plane
  | plant
  | desk_lamp
  | floor_lamp
  | bedpost
  | peg

// Something that a loop can be thrown over.
pub data Hook { fixture: Fixture, at: Point }

fn hook(fixture: Fixture, x: F64, y: F64) -> Hook { Hook { fixture, at: point(x, y) } }

// A piece of furniture that stands on the floor. It gives back `bounce` of the speed that hits it.
pub data Solid { left: F64, right: F64, top: F64, bounce: F64 = 0.3 }

pub const desk = Solid { left: 1500.0, right: 2950.0, top: 1290.0 }
pub const dresser = Solid { left: 3750.0, right: 4750.0, top: 1260.0 }
pub const bed = Solid { left: 6600.0, right: 8550.0, top: 1300.0, bounce: 0.72 }

pub type Room {
  // These are in the order of the route. The cassette starts on the first.
  pub readonly hooks: List<Hook>,

  pub readonly solids: List<Solid>,
  pub readonly width: F64,
}
  claim @hooks.size > 0 and @hooks[0].fixture == :pencil

pub fn Room.first() -> Room {
  hooks: List<Hook> = [
    hook(:pencil, 400.0, 560.0),
    hook(:pendant, 800.0, 290.0),
    hook(:plane, 1400.0, 380.0),
    hook(:pendant, 2000.0, 470.0),
    hook(:desk_lamp, 2600.0, 600.0),
    hook(:pencil, 3250.0, 560.0),
    hook(:plant, 3660.0, 280.0),
    hook(:lantern, 4280.0, 370.0),
    hook(:lantern, 4900.0, 470.0),
    hook(:floor_lamp, 5520.0, 590.0),
    hook(:pencil, 6170.0, 560.0),
    hook(:bedpost, 6600.0, 300.0),
    hook(:lantern, 7250.0, 370.0),
    hook(:plane, 7900.0, 460.0),
    hook(:bedpost, 8550.0, 560.0),
    hook(:pencil, 9200.0, 560.0),
    hook(:peg, 9630.0, 320.0),
    hook(:plant, 10_280.0, 400.0),
    hook(:pendant, 10_930.0, 500.0),
    hook(:floor_lamp, 11_550.0, 620.0),
  ]
  width = 12_300.0
  ground = Solid { left: -1000.0, right: width + 1000.0, top: floor }
  Room { hooks, solids: [desk, dresser, bed, ground], width }
}

// The tape player stands against the far wall, so it can't be overshot.
pub fn Room.player(self) -> Solid { Solid { left: @width - 620.0, right: @width, top: 1230.0 } }
pub fn Room.player_door(self) -> Point { point(@width - 310.0, 1440.0) }

pub fn Room.is_at_player(self, at: Point) -> Bool {
  at.x > @player().left - 60.0 and at.y > @player().top - 120.0
}

// The hook that a throw from `at` would catch, as a position in `hooks`. That's the next one ahead
// after `latest`, which is the last that was held. Failing that, a fall can be saved by going back
// to a hook that's overhead.
pub fn Room.aim(self, at: Point, latest: Int, is_falling: Bool) -> Int? {
  claim if result is some(found) {
    latest <= found < @hooks.size and (found > latest or @hooks[latest].fixture != :pencil)
  }

  for i in (latest + 1)..@hooks.size {
    lead = @hooks[i].at.x - at.x
    if is_in_reach(@hooks[i], at) and (lead > -120.0 or @hooks[i].fixture == :pencil) { return i }
  }

  held = @hooks[latest]
  is_overhead = held.at.y < at.y and at.x < held.at.x + 120.0
  if is_falling and is_overhead and held.fixture != :pencil and is_in_reach(held, at) {
    return latest
  }

  none
}

fn is_in_reach(hook: Hook, from: Point) -> Bool { (hook.at - from).length() <= reach }
