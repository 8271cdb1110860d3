// The melody's notes float up as they're played, so the song can be seen too.
import ./point { Point }
import ./reel { Pitch }
import ./song { Song }
import ./tape

const lifetime = 1.6
const sixteenth_length = tape.song_length / song.sixteenth_count

// A note from the tape player is always at the right pitch, but it may be on a crease.
pub data FloatingNote { at: Point, pitch: Pitch, is_on_crease: Bool = false, age: F64 = 0.0 }

pub fn FloatingNote.is_crooked(self) -> Bool { @pitch != :in_tune or @is_on_crease }
pub fn FloatingNote.opacity(self) -> F64 { min(2.0 - 2.0 * @age / lifetime, 1.0) }

pub fn float_on(edit notes: List<FloatingNote>, seconds: F64) {
  for edit note in notes {
    note.age += seconds
    note.at.y += if note.pitch == :flat { 30.0 * seconds } else { -70.0 * seconds }
  }

  notes.retain(note => note.age < lifetime)
}

// If a note of the melody starts at one of the places `from..to`, this is how many semitones it's
// above the middle of the tune.
pub fn struck(music: Song, from: Int, to: Int) -> F64? {
  note = try music.notes.first_where(
    it => it.voice == :lead and from <= it.start * sixteenth_length < to
  )
  F64(note.pitch - music.tonic - 12)
}
