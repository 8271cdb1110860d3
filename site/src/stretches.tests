// Each stretch by itself, from its pencil to whatever can come next.
import ./autopilot
import ./room { Room }
import ./run { Controls, Run }

// Every layout that can come after a room's first stretch, apart from song 1's own.
const later_stretches: List<Stretch> = climbs[..] + wide_gaps + low_passes + quick_runs

// A room that starts with the stretch, and goes on to an ordinary pencil.
fn starting_with(stretch: Stretch) -> Run {
  Run(Room([stretch, song_one[1], song_one[2], song_one[3]]))
}

// Plays as far as the next pencil, or a drop.
fn cross(stretch: Stretch, player: fn(Run) -> Controls) -> Run {
  var run = starting_with(stretch)
  while run.stance is not :winding(_) and run.seconds < 60.0 { run.step(player(run)) }
  run
}

test "the autopilot crosses each stretch in ten seconds of song, all in tune" {
  run = cross(each(later_stretches), autopilot.controls)
  expect run.pencil > 0 and run.drops == 0 and run.tape.creases.is_empty()
  expect 980_000 < run.tape.head() < 1_020_000
  expect run.tuning.is_in_tune[..39].all(it => it)
}

// Lets go this far past each hook, as a share of the loop's length.
fn letting_go_at(share: F64, run: Run) -> Controls {
  is_past = run.stance == :swinging and run.body.at.x - run.tip.x > share * run.loop_reach()
  steady = autopilot.controls(run)
  Controls { ..steady, is_holding: steady.is_holding and not is_past }
}

test "letting go early gets through only a descent or a quick run" {
  stretch = each(later_stretches + [song_one[0]])
  run = cross(stretch, it => letting_go_at(0.25, it))
  expect (run.drops == 0) == (stretch.kind is :descent | :quick_run)
}

test "a climb's hooks each rise, by a third of a meter in all" {
  hooks = each(climbs).hooks
  expect every i in 1..hooks.size { hooks[i].at.y < hooks[i - 1].at.y }
  expect hooks[0].at.y - hooks[hooks.size - 1].at.y >= 320.0
}

test "only a wide gap has to be leapt with no hook ringed" {
  stretch = each(later_stretches + [song_one[0]])
  var is_blind = false
  _ = cross(stretch, run => {
    if run.stance == :flying and run.target() is none { is_blind = true }
    autopilot.controls(run)
  })

  expect is_blind == (stretch.kind == :wide_gap)
}

fn hooks_held(stretch: Stretch) -> Int {
  var held = Set<Int>()
  _ = cross(stretch, run => {
    if run.stance == :swinging { _ = held.add(run.hook) }
    autopilot.controls(run)
  })

  held.size
}

test "a quick run has six hooks or more, and swinging as in a descent misses some" {
  stretch = each(quick_runs)
  expect hooks_held(stretch) == stretch.hooks.size >= 6
  expect hooks_held(Stretch { ..stretch, kind: :descent }) < stretch.hooks.size
}

test "only a low pass hits the furniture if the brake is left off" {
  stretch = each(later_stretches + [song_one[0]])
  var has_hit = false
  _ = cross(stretch, run => {
    if run.body.is_grounded(run.room) and run.body.at.y < 1500.0 { has_hit = true }
    Controls { ..autopilot.controls(run), is_braking: false }
  })

  expect has_hit == (stretch.kind == :low_pass)
}
