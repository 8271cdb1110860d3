// The song that's on the cassette, and the page's address, which names it.
import router
import ./routes
import ./song { Seed, Song }

pub var seed = seed_in_address() else random_seed()
pub live music = Song(@seed)

// Each trip is given a copy of this, for its rules. Views always read this one, since it changes
// only with the song, and whatever reads the trip has to be checked again in every frame.
pub live bedroom = routes.room_for(@seed)

fn seed_in_address() -> Seed? { Seed.of(try router.query("song")?.to_int()) }
fn random_seed() -> Seed { Random.below(1_000_000) }

pub fn choose(chosen: Seed) { @seed = chosen }

// A random song whose route isn't like this one's.
pub fn draw_another() -> Seed { routes.song_after(@seed, random_seed()) }

// A reload then comes back to this song. It adds no step to Back.
pub fn put_in_address() { router.replace(router.with_current_query("?song={@seed}")) }
