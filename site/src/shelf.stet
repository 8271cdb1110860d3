// The songs that were last brought home, each with its best trip.
import json { Json }
import ./song { Seed }
import ./tuning

const capacity = 20

pub data Best { percent: Int, creases: Int }
pub Best is Json

// More of the song in tune is better, and fewer creases break a tie.
fn Best.beats(self, other: Best) -> Bool {
  @percent > other.percent or (@percent == other.percent and @creases < other.creases)
}

// Storage can be edited by hand. The score is in 96 parts, so no trip gets 24, 49, 74 or 99%.
fn Best.is_possible(self) -> Bool {
  @creases >= 0
    and any parts in 0..=tuning.part_count { parts * 100 / tuning.part_count == @percent }
}

pub data Entry { key song: Seed, best: Best }
pub Entry is Json

pub type Shelf {
  // The latest comes first.
  pub readonly entries: List<Entry> = [],

  // The game once kept a single best, which was made in song 1's room. This remembers that it has
  // been taken in, so that it doesn't come back once song 1 has fallen off the end.
  inherited: Best? = none,
}
  claim @entries.size <= 20
  // allow(slow-guard): there are at most 20.
  claim every later in 0..@entries.size {
    every earlier in 0..later { @entries[earlier].song != @entries[later].song }
  }

pub Shelf is Json

pub fn Shelf.new() -> Shelf { Shelf {} }

pub fn Shelf.best_of(self, song: Seed) -> Best? {
  claim if result is some(best) {
    @entries.has(Entry { song, best })
  } else {
    every entry in @entries { entry.song != song }
  }

  @entries.first_where(entry => entry.song == song)?.best
}

// Returns whether the trip beat an earlier one.
pub fn Shelf.bring_home(edit self, song: Seed, trip: Best) -> Bool {
  spec before = (old self).best_of(song)
  claim result
    == (before is some(best) and (trip.percent, -trip.creases) > (best.percent, -best.creases))

  // The song goes first, and the others keep their order, as far as there's room.
  spec others = old @entries.filter(entry => entry.song != song)
  claim @entries.first() == Entry { song, best: if result { trip } else { before else trip } }
  claim @entries[1..] == others[..min(others.size, 19)]

  // No trip changes another song's best, or makes its own song's worse.
  claim every entry in @entries { entry.song == song or old @entries.has(entry) }
  claim if before is some(best) { not best.beats(@entries[0].best) }

  earlier = @best_of(song)
  is_new_best = earlier is some(best) and trip.beats(best)
  var entries = @entries.filter(entry => entry.song != song)
  entries.truncate(capacity - 1)
  entries.insert(0, Entry { song, best: if is_new_best { trip } else { earlier else trip } })
  @entries = entries
  is_new_best
}

// A tab that still has the old game open may save a better one later, and that's taken in too.
pub fn Shelf.inherit(edit self, single_best: Best?) {
  claim if single_best is none or single_best == old @inherited { identical(self, old self) }
  claim every entry in @entries { entry.song == 1 or old @entries.has(entry) }

  if single_best is some(best) and best.is_possible() and single_best != @inherited {
    _ = @bring_home(1, best)
    @inherited = best
  }
}

// A saved shelf whose parts haven't been read yet, so that a bad one doesn't take the rest with it.
data Unread { entries: List<json.RawJson> = [], inherited: json.RawJson? = none }
Unread is Json

pub fn read(text: Str) -> Shelf? {
  saved = try json.try_decode<Unread>(text)
  var shelf = Shelf {}
  if saved.inherited is some(raw) { shelf.inherited = json.try_decode<Best>(raw.text()) }
  for raw in reverse saved.entries {
    entry = json.try_decode<Entry>(raw.text()) else continue
    if entry.best.is_possible() { _ = shelf.bring_home(entry.song, entry.best) }
  }

  shelf
}
