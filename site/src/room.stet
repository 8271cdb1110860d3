// Where everything is in a bedroom. The ceiling is at y = 0.
import ./point { Point, point }

pub const floor = 1600.0
pub const player_width = 620.0

// A loop can be thrown this far. The tape's leader has to be twice as long.
pub const reach = 800.0

pub type Fixture =
  | pencil
  | pendant
  | lantern
  | plane
  | plant
  | desk_lamp
  | floor_lamp
  | bedpost
  | peg

// Something that a loop can be thrown over.
pub data Hook { fixture: Fixture, at: Point }

// What the cassette can hit. Each gives back `bounce` of the speed that hits it.
pub table Piece | bounce: F64 {
  ground        | 0.3
  desk          | 0.3
  dresser       | 0.3
  bed           | 0.72
  bookcase      | 0.3
  cupboard      | 0.3
}

// A piece of furniture that stands on the floor, or the floor itself.
pub data Solid { piece: Piece, left: F64, right: F64, top: F64 }

pub type Decoration =
  | door
  | books
  | sunset_poster(tilt: F64)
  | record_poster(tilt: F64)
  | night_window
  | fairy_lights
  | guitar
  | beanbag
  | skateboard

// Something behind the route, which the cassette passes in front of.
pub data Ornament { decoration: Decoration, at: Point }

pub type Kind = descent | climb | wide_gap | low_pass | quick_run

// The route from one pencil up to the next. Each x is measured from its own pencil.
pub data Stretch {
  kind: Kind,
  pencil_y: F64 = 560.0,
  length: F64,
  hooks: List<Hook>,
  solids: List<Solid> = [],
  ornaments: List<Ornament>,
}

pub type Room {
  // These are in the order of the route. The cassette starts on the first.
  pub readonly hooks: List<Hook>,

  pub readonly solids: List<Solid>,
  pub readonly ornaments: List<Ornament>,
  pub readonly width: F64,
  pub readonly kinds: List<Kind>,
}
  claim @hooks.size > 0 and @hooks[0].fixture == :pencil

// Lays the stretches end to end. The tape player takes the place of a pencil after the last.
pub fn Room.new(stretches: [Stretch; 4]) -> Room {
  var hooks = List<Hook>(), solids = List<Solid>(), ornaments = List<Ornament>(), x = 400.0
  for stretch in stretches {
    start = point(x, 0.0)
    hooks.push(Hook { fixture: :pencil, at: point(x, stretch.pencil_y) })
    hooks += stretch.hooks.map(it => Hook { ..it, at: start + it.at })
    solids += stretch.solids.map(it => Solid { ..it, left: x + it.left, right: x + it.right })
    ornaments += stretch.ornaments.map(it => Ornament { ..it, at: start + it.at })
    x += stretch.length
  }

  width = hooks[hooks.size - 1].at.x + 750.0
  solids.push(Solid { piece: :ground, left: -1000.0, right: width + 1000.0, top: floor })
  ornaments.push(Ornament { decoration: :record_poster(3.0), at: point(width - 420.0, 560.0) })
  Room { hooks, solids, ornaments, width, kinds: stretches.map(it => it.kind) }
}

// The tape player stands against the far wall, so it can't be overshot. This is its top left
// corner.
pub fn Room.player_corner(self) -> Point { point(@width - player_width, 1230.0) }
pub fn Room.player_door(self) -> Point { point(@width - player_width / 2.0, 1440.0) }

pub fn Room.is_at_player(self, at: Point) -> Bool {
  at.x > @player_corner().x - 60.0 and at.y > @player_corner().y - 120.0
}

// The kind of stretch that a position in `hooks` is in.
pub fn Room.kind_at(self, hook: Int) -> Kind {
  @kinds[@hooks[..hook + 1].count(it => it.fixture == :pencil) - 1]
}

// What something that stands here would stand on.
pub fn Room.top_at(self, x: F64) -> F64 {
  @solids.filter(it => it.left <= x <= it.right).map(it => it.top).min() else floor
}

// The hook that a throw from `at` would catch, as a position in `hooks`. That's the next one ahead
// after `latest`, which is the last that was held. Failing that, a fall can be saved by going back
// to a hook that's overhead.
pub fn Room.aim(self, at: Point, latest: Int, is_falling: Bool) -> Int? {
  claim if result is some(found) {
    latest <= found < @hooks.size and (found > latest or @hooks[latest].fixture != :pencil)
  }

  for i in (latest + 1)..@hooks.size {
    lead = @hooks[i].at.x - at.x
    if is_in_reach(@hooks[i], at) and (lead > -120.0 or @hooks[i].fixture == :pencil) { return i }
  }

  held = @hooks[latest]
  is_overhead = held.at.y < at.y and at.x < held.at.x + 120.0
  if is_falling and is_overhead and held.fixture != :pencil and is_in_reach(held, at) {
    return latest
  }

  none
}

fn is_in_reach(hook: Hook, from: Point) -> Bool { (hook.at - from).length() <= reach }
