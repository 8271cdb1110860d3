// Writes a song from a number. It has twelve bars of two seconds: a verse, a chorus, and the chorus
// again with an ending. Times are in sixteenth notes, and pitches are MIDI's.
import random { Rng }

pub const bar_count = 12
pub const bar_length = 16
pub const sixteenth_count = bar_count * bar_length

pub type Seed = Int where 0 <= it <= 999_999
pub type Voice = lead | keys | bell | bass | kick | snare | hat
pub data Note { voice: Voice, start: Int, length: Int, pitch: Int = 0 }
pub data Song { title: Text, tonic: Int, notes: List<Note> }

const major_scale = [0, 2, 4, 5, 7, 9, 11]

// A chord is named by the degree of its root, counting the tonic as 0.
const verses = [[0, 5, 3, 4], [5, 3, 0, 4], [0, 2, 3, 4], [1, 4, 0, 5], [3, 2, 1, 4]]
const choruses = [[3, 4, 2, 5], [3, 0, 4, 5], [5, 3, 0, 4], [3, 4, 0, 5]]

// In a rhythm, x starts a note, - holds it and . is a rest.
const busy_rhythms = [
  "x--x--x-x-x-x---", "x-x-x--x--x-x-x-", "x--x--x---x-x-x-", "x---x-x-x--x--x-",
]

const calm_rhythms = ["x--x--x-------..", "x-x-x---x-----..", "x-----x-x-----.."]
const bass_rhythms = ["x--x..x-x--x..x-", "x-.xx-..x-.xx-x-", "x--.x-x-x--.x-x-"]
const key_rhythms = ["x-----x---x-----", "x--x----x--x----", "x-----x-----x---"]

const moods = [
  "Midnight", "Paper", "Velvet", "Neon", "Sleepy", "Borrowed", "Last Summer's", "Tangerine",
]

const subjects = [
  "Satellite", "Postcard", "Swimming Pool", "Bus Home", "Moonlight", "Telephone", "Daydream",
]

pub fn Song.new(seed: Seed) -> Song {
  var rng = random.new(seed)
  title = "{pick(edit rng, moods)} {pick(edit rng, subjects)}"
  var song = Song { title, tonic: rng.between(57, 63), notes: [] }
  chorus = pick(edit rng, choruses)
  chords = pick(edit rng, verses)[..] + chorus + [chorus[0], chorus[1], 4]
  verse_tune = Tune(edit rng, 5)
  chorus_tune = Tune(edit rng, 8)
  (bass, keys) = (pick(edit rng, bass_rhythms), pick(edit rng, key_rhythms))
  for bar, chord in chords {
    song.add_melody(bar, chord, if bar < 4 { verse_tune } else { chorus_tune })
    song.add_backing(bar, chord, bass, keys)
    song.add_drums(bar)
  }

  song.add_ending()
  song
}

fn pick<T: Copy>(edit rng: Rng, choices: [T]) -> T { choices[rng.below(choices.size)] }

// A tune is a call and an answer, a bar each. `contour` has a degree of the scale for each note.
data Tune { call: Text, answer: Text, contour: List<Int> }

fn Tune.new(edit rng: Rng, middle: Int) -> Tune {
  var contour = List<Int>(), degree = middle
  for _ in 0..bar_length {
    step = pick(edit rng, [-2, -1, -1, 1, 1, 2])
    degree += if (degree + step - middle).abs() > 3 { -step } else { step }
    contour.push(degree)
  }

  Tune { call: pick(edit rng, busy_rhythms), answer: pick(edit rng, calm_rhythms), contour }
}

// The start and length of each note.
fn beats(rhythm: Str, bar: Int) -> List<(Int, Int)> {
  var found = List<(Int, Int)>()
  for i, mark in rhythm.bytes {
    if mark == 'x' { found.push((bar * bar_length + i, 1)) }
    if mark == '-' { found[found.size - 1].1 += 1 }
  }

  found
}

fn Song.add(edit self, voice: Voice, start: Int, length: Int, degree: Int) {
  pitch = @tonic + 12 * degree.floor_div(7) + major_scale[degree.floor_mod(7)]
  @notes.push(Note { voice, start, length, pitch })
}

// Notes that are long or on a beat are moved onto the chord, and the others pass between them.
fn Song.add_melody(edit self, bar: Int, chord: Int, tune: Tune) {
  is_call = bar % 2 == 0
  for i, (start, length) in beats(if is_call { tune.call } else { tune.answer }, bar) {
    degree = tune.contour[if is_call { i } else { i + 8 }]
    is_strong = length > 2 or start % 4 == 0
    @add(:lead, start, length, if is_strong { onto_chord(degree, chord) } else { degree })
  }
}

fn onto_chord(degree: Int, chord: Int) -> Int {
  match (degree - chord).floor_mod(7) {
    1 | 5 => degree - 1
    3 | 6 => degree + 1
    else => degree
  }
}

fn Song.add_backing(edit self, bar: Int, chord: Int, bass: Str, keys: Str) {
  for i, (start, length) in beats(bass, bar) {
    @add(:bass, start, length, chord - 14 + if i % 3 == 2 { 7 } else { 0 })
  }

  for (start, length) in beats(keys, bar) { @add_chord(start, length, chord) }
  if bar < 4 { return }
  for eighth in 0..8 {
    @add(:bell, bar * bar_length + eighth * 2, 2, 14 + (chord + eighth % 3 * 2) % 7)
  }
}

// Seventh chords are folded into one octave, so that each leads smoothly to the next.
fn Song.add_chord(edit self, start: Int, length: Int, chord: Int) {
  for interval in [0, 2, 4, 6] { @add(:keys, start, length, (chord + interval + 3) % 7 - 3) }
}

fn Song.add_drums(edit self, bar: Int) {
  snare = if bar % 4 == 3 or bar == bar_count - 2 { "....x.....x.x.xx" } else { "....x.......x..." }
  kick = if bar < 4 { "x.....x.x......." } else { "x...x...x...x..." }
  hat = if bar < 4 { "x.x.x.x.x.x.x.x." } else { "..x...xx..x...xx" }
  for (voice, rhythm) in [(Voice.kick, kick), (Voice.snare, snare), (Voice.hat, hat)] {
    for (start, length) in beats(rhythm, bar) { @notes.push(Note { voice, start, length }) }
  }
}

fn Song.add_ending(edit self) {
  start = sixteenth_count - bar_length
  @add(:lead, start, 11, 7)
  @add(:bass, start, 11, -14)
  @add_chord(start, 13, 0)
  @notes.push(Note { voice: :kick, start, length: 1 })
  for i, degree in [7, 9, 11, 14, 16, 18, 21] { @add(:bell, start + i, 2, degree) }
}
