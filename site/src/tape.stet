// The tape, and the three rules that it keeps. Other files can read a Tape but can't write its
// fields, so the claims here hold for the whole page.
//
// Lengths are whole micrometers, so that nothing is lost to rounding. A *place* is a distance along
// the tape from the start of the song.

// This much tape holds one second of the song.
pub const per_second = 100_000
pub const song_seconds = 24
pub const song_length = song_seconds * per_second

// Blank tape comes before the song, so that there's always enough to throw.
pub const leader_length = 1_700_000
pub const total_length = leader_length + song_length

// The kinds of tape. Each creases when its tension is over its limit, in grams, which is the one
// that the gauge shows.
pub table Stock | limit: Int {
  standard      | 130
  thin          | 110
}

// A hard catch creases this much of the tape that has just come through the brake.
const crease_length = 35_000

// What one hard catch did. It damaged the places `from..to`, and `tension` was its worst. Creases
// may overlap.
pub data Crease { from: Int, to: Int, tension: Int, stock: Stock = :standard }

pub fn Crease.covers(self, place: Int) -> Bool { @from <= place < @to }

// Tape leaves the supply reel, passes the brake and the head, goes round the loop in the air, and
// ends on the take-up reel.
pub type Tape {
  pub readonly stock: Stock,
  pub readonly supply: Int,
  pub readonly air: Int,
  pub readonly take_up: Int,

  // These are in the order of their catches.
  pub readonly creases: List<Crease>,

  // The catch that made the last crease is still going on.
  pub readonly is_creasing: Bool = false,
}
  claim @supply + @air + @take_up == total_length
  claim 0 <= @supply <= song_length and @air >= 0 and @take_up >= 0
  claim every crease in @creases { 0 <= crease.from < crease.to <= song_length }
  claim every crease in @creases { crease.stock == @stock and crease.tension > @limit() }
  claim if @is_creasing { not @creases.is_empty() }

pub fn Tape.new(stock: Stock = :standard) -> Tape {
  claim result.head() == 0 and result.air == 0 and result.creases.is_empty()
  claim result.stock == stock

  Tape { stock, supply: song_length, air: 0, take_up: leader_length, creases: [] }
}

pub fn Tape.limit(self) -> Int {
  claim result == if @stock == :thin { 110 } else { 130 }

  @stock.limit
}

// The place that's being heard.
pub fn Tape.head(self) -> Int {
  claim result == @take_up + @air - leader_length

  song_length - @supply
}

pub fn Tape.is_creased_at(self, place: Int) -> Bool { @creases.any(crease => crease.covers(place)) }

pub spec fn Tape.is_beside_brake(self, place: Int) -> Bool {
  @head() - min(@air, crease_length) <= place < @head()
}

// It takes a tension over the limit, and some song in the air.
pub spec fn Tape.is_creased_by(self, tension: Int) -> Bool {
  tension > @limit() and @air > 0 and @head() > 0
}

// What a single step at this tension would leave on smooth tape.
pub spec fn Tape.fresh_crease(self, tension: Int) -> Crease {
  Crease {
    from: @head() - min(min(@air, @head()), crease_length),
    to: @head(),
    tension,
    stock: @stock,
  }
}

// The song beside the brake joins on to the last crease, so another hard step would only grow that.
pub spec fn Tape.adjoins_last_crease(self) -> Bool {
  from = @head() - min(min(@air, @head()), crease_length)
  @creases.last() is some(last) and last.from <= from < last.to <= @head()
}

// Lets tape off the supply reel into the air, which plays it.
pub fn Tape.pay_out(edit self, length: Size) {
  claim @head() == min(old @head() + length, song_length)
  claim @take_up == old @take_up and @creases == old @creases

  paid = min(length, @supply)
  @supply -= paid
  @air += paid
}

// Makes the loop as near this long as it can, by turning the take-up reel. That tape has already
// been played, so throwing a loop or gathering one in never skips the song.
pub fn Tape.fit_loop(edit self, length: Size) {
  claim @air == min(length, leader_length + @head())
  claim @supply == old @supply and @creases == old @creases

  played = @air + @take_up
  @air = min(length, played)
  @take_up = played - @air
}

// Shortens the loop to this length. A stretch that's being creased stays in the air until its catch
// is over, so that the crease has no gap.
pub fn Tape.gather(edit self, length: Size) {
  spec kept = if old @is_creasing { crease_length } else { 0 }
  claim @air == min(max(length, kept), old @air)
  claim @supply == old @supply and @creases == old @creases

  shortest = if @is_creasing { max(length, crease_length) } else { length }
  if shortest < @air { @fit_loop(shortest) }
}

// Winds tape back onto the supply reel, as far as the start of the song. The loop only shortens
// once the take-up reel is empty.
pub fn Tape.wind_back(edit self, length: Size) {
  claim @head() == max(old @head() - length, 0)
  claim @air <= old @air and @creases == old @creases

  wound = min(length, @head())
  from_reel = min(wound, @take_up)
  @supply += wound
  @take_up -= from_reel
  @air -= wound - from_reel
}

// Puts the loop under tension for one step. A hard catch is an unbroken run of steps over the
// limit. This is the only function that changes the creases.
pub fn Tape.strain(edit self, tension: Int) {
  claim @supply == old @supply and @air == old @air and @stock == old @stock
  claim if tension <= @limit() { identical(self, Tape { ..old self, is_creasing: false }) }
  claim @is_creasing == @is_creased_by(tension)

  // A place is creased afterward just if it was already, or if it's in the air beside the brake and
  // the tension has passed the limit.
  claim every place in 0..song_length {
    is_pulled = tension > @limit() and @is_beside_brake(place)
    @is_creased_at(place) == ((old self).is_creased_at(place) or is_pulled)
  }

  // No crease moves, shrinks or heals.
  claim @creases.size >= old @creases.size
  claim every i, before in old @creases {
    @creases[i].from == before.from
      and @creases[i].to >= before.to
      and @creases[i].tension >= before.tension
  }

  // Only the crease of a catch that's still going on can change at all.
  claim every i, before in old @creases {
    @creases[i] == before or (old @is_creasing and i == old @creases.size - 1)
  }

  to = @head()
  from = max(to - min(@air, crease_length), 0)
  is_same_catch = @is_creasing
  @is_creasing = tension > @limit() and from < to
  if not @is_creasing { return }

  // One catch lasts for many steps, and should leave one crease. No step of the game moves the tape
  // far enough to leave a gap, but a crease must never be stretched across one.
  if is_same_catch and @creases.last() is some(last) and last.from <= from <= last.to {
    grown = Crease { ..last, to: max(last.to, to), tension: max(last.tension, tension) }
    @creases[@creases.size - 1] = grown
  } else {
    @creases.push(Crease { from, to, tension, stock: @stock })
  }
}

pub data Centimeters { supply: Int, air: Int, take_up: Int }

// The three lengths as the page shows them. Rounding each by itself could lose a centimeter.
pub fn Tape.in_centimeters(self) -> Centimeters {
  claim (result.supply + result.air + result.take_up) * 10_000 == total_length
  claim (result.supply * 10_000 - @supply).abs() < 10_000
  claim (result.air * 10_000 - @air).abs() < 10_000
  claim (result.take_up * 10_000 - @take_up).abs() < 10_000

  supply = @supply / 10_000
  air = (@supply + @air) / 10_000 - supply
  Centimeters { supply, air, take_up: total_length / 10_000 - supply - air }
}

pub fn seconds_at(place: Int) -> F64 { F64(place) / F64(per_second) }

// The place that holds this moment. A moment outside the song is at a place that no crease covers.
pub fn place_at(seconds: F64) -> Int {
  claim if 0.0 <= seconds <= 24.0 { F64(result) <= seconds * F64(per_second) < F64(result) + 1.0 }
  claim if seconds <= -1e-9 { result == -1 }
  claim if seconds >= 24.0 { result == song_length }

  (seconds * F64(per_second)).floor().to_int_clamped(-1, song_length)
}

// How much tape holds this many seconds, to the nearest micrometer, and at most the whole song.
pub fn length_of(seconds: F64) -> Size {
  claim result <= song_length
  claim if 0.0 <= seconds <= 24.0 { (F64(result) - seconds * F64(per_second)).abs() <= 0.501 }
  claim if seconds >= 24.0 { result == song_length }
  claim if seconds >= 0.001 { result >= 100 }

  (seconds * F64(per_second)).round().to_int_clamped(0, song_length)
}
