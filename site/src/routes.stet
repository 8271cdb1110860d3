// Which room a song has. People keep bests and links, so the answer must never change.
import ./room { Room, Stretch }
import ./song { Seed }
import ./stretches { climbs, low_passes, openings, quick_runs, song_one, wide_gaps }

// Three of the four kinds can come in 24 orders, and each kind has three stretches.
const order_count = 4 * 3 * 2
pub const route_count = order_count * 3 * 3 * 3

// Song 1's route is its own. 247 shares no factor with the count, so each route comes once before
// any comes again.
fn route_of(song: Seed) -> Int? {
  if song == 1 { none } else { song * 247 % route_count }
}

fn order_of(song: Seed) -> Int? { route_of(song).map(route => route % order_count) }

// The route's number is read as digits: three that pick the kinds, and one for each kind's stretch.
fn stretches_of(song: Seed) -> [Stretch; 4] {
  route = route_of(song) else return song_one
  var kinds: List<[Stretch; 3]> = [climbs, wide_gaps, low_passes, quick_runs]
  second = kinds.remove(route % 4)
  third = kinds.remove(route / 4 % 3)
  fourth = kinds.remove(route / 12 % 2)
  choice = route / order_count
  [openings[song % 3], second[choice % 3], third[choice / 3 % 3], fourth[choice / 9]]
}

pub fn room_for(song: Seed) -> Room { Room(stretches_of(song)) }

// Gives the song that was drawn, unless its kinds come in the order that has just been played.
pub fn song_after(played: Seed, drawn: Seed) -> Seed {
  claim route_of(result) != route_of(played) and order_of(result) != order_of(played)
  claim if order_of(drawn) != order_of(played) { result == drawn }

  if order_of(drawn) == order_of(played) { (drawn + 1) % 1_000_000 } else { drawn }
}
