import ./autopilot
import ./run { Controls, Run }

// These have every route but song 1's, once each.
const one_of_each: List<Seed> = List.filled_by(route_count, i => i + 2)

fn places(song: Seed) -> Text {
  room_for(song).hooks.map(it => "{it.at.x},{it.at.y}").join(" ")
}

// So the tests of these songs cover them all.
test "every song but song 1 has the hooks and furniture of one of songs 2 to 649" (song: Seed) {
  if song == 1 { return }
  expect room_for(song) == room_for(2 + (song - 2).floor_mod(route_count))
}

test "there are 649 routes, and no two have their hooks in the same places" {
  expect Set.of(one_of_each.map(places) + [places(1)]).size == 649
}

test "the song after another has another route" (played: Seed, laps: u8) {
  same = Seed.of(played + route_count * Int(laps)) else played
  expect places(song_after(played, same)) != places(played)
}

test "a room has four pencils, song 1's first stretch, and then three different kinds" {
  room = room_for(each(one_of_each))
  expect room.hooks.count(hook => hook.fixture == :pencil) == 4
  expect room.hooks[..5].map(it => it.at) == room_for(1).hooks[..5].map(it => it.at)
  expect room.kinds[0] == :descent and Set.of(room.kinds).size == 4
  expect room.solids.count(solid => solid.piece == :bed) == 1
  for i, hook in room.hooks {
    if i > 0 { expect room.hooks[i - 1].at.x < hook.at.x }
    if hook.fixture == :pencil { expect room.aim(hook.at, i, false) == i + 1 }
  }
}

// Slack isn't gathered from the stretch that's being creased, so a bump in mid-catch could change
// the swing if it left the cassette within 18 mm of its hook. Thin tape has more such catches.
test "no hook is so near a wall or furniture that the kind of tape could change a swing" {
  room = room_for(each(one_of_each + [1]))
  for hook in room.hooks.filter(it => it.fixture != :pencil) {
    (x, y) = (hook.at.x, hook.at.y)
    expect 100.0 < x < room.width - 100.0 and y > 100.0
    expect room.solids.all(it => x < it.left - 100.0 or x > it.right + 100.0 or y < it.top - 100.0)
  }
}

// Plays to the end, with each press coming this many steps after the autopilot would make it.
fn trip(song: Seed, steps_late: Int = 0) -> Run {
  var run = Run(room_for(song)), presses = List.filled(steps_late, Controls {})
  while run.stance != :home and run.seconds < 120.0 {
    presses.push(autopilot.controls(run))
    run.step(presses[presses.size - 1 - steps_late])
  }

  run
}

fn is_perfect(run: Run) -> Bool {
  run.stance == :home
    and run.tuning.percent() == 100
    and run.tape.creases.is_empty()
    and run.drops == 0
}

test "every room can be crossed with the whole song in tune, and no crease or drop" {
  set_time_limit(120s)
  expect (one_of_each + [0, 1, 999_999]).filter(song => not is_perfect(trip(song))) == []
}

test "in every room, someone who's a quarter of a second late gets home without a drop" {
  set_time_limit(120s)
  stranded = (one_of_each + [0, 1, 999_999]).filter(song => {
    run = trip(song, steps_late: 63)
    run.stance != :home or run.drops > 0
  })

  expect stranded == []
}

test "the presses of a perfect trip in song 1 make a perfect trip in none of songs 2 to 21" {
  var model = Run(room_for(1)), copied = Run(room_for(each(2..=21)))
  while model.stance != :home {
    controls = autopilot.controls(model)
    model.step(controls)
    copied.step(controls)
  }

  for _ in 0..2500 { copied.step(Controls {}) }
  expect is_perfect(model) and not is_perfect(copied)
}

// A lamp's base is 200 wide, and a desk lamp's is off to the right. The rest hang or are on the
// wall.
test "every hook that stands has something to stand on, and the way to the tape player is clear" {
  room = room_for(each(one_of_each + [1]))
  for hook in room.hooks {
    x = hook.at.x
    under = room.solids.filter(it => it.piece != :ground and it.left - 100.0 < x < it.right + 100.0)

    // A plant trails 330 below its hook.
    expect under.all(it => it.top > hook.at.y + 330.0)
    match hook.fixture {
      :floor_lamp => expect under.is_empty()
      :desk_lamp => expect under.any(it => it.piece == :desk and it.left < x < it.right - 270.0)
      :bedpost => expect under.any(it => it.piece == :bed and (x == it.left or x == it.right))
      else => {}
    }
  }

  expect room.solids.all(it => it.piece == :ground or it.right < room.player_corner().x)
}

// People have bests in these rooms, so this figure must never be brought up to date.
test "no hook or furniture has moved since the rooms were first made" {
  var digest = 0
  for song in one_of_each {
    room = room_for(song)
    hooks = room.hooks.flat_map(it => [it.at.x, it.at.y])
    for length in hooks + room.solids.flat_map(it => [it.left, it.right, it.top]) {
      whole = length.to_int() else panic("lengths are whole millimeters")
      digest = (digest * 31 + whole).floor_mod(1_000_000_007)
    }
  }

  expect digest == 870_818_867
}
