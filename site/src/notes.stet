// The melody's notes float out of the cassette as they're played, so the song can be seen too.
import ./point { Point, point }
import ./reel { Pitch }
import ./run { Run }
import ./song { Song }
import ./tape

const lifetime = 1.6
const step_length = tape.song_length / song.step_count

pub data FloatingNote { at: Point, pitch: Pitch, age: F64 = 0.0 }

pub fn FloatingNote.opacity(self) -> F64 { min(2.0 - 2.0 * @age / lifetime, 1.0) }

// Moves the notes on, and adds one if the melody has had one since the head was at `from`.
pub fn float_on(edit notes: List<FloatingNote>, music: Song, from: Int, run: Run, seconds: F64) {
  for edit note in notes {
    note.age += seconds
    note.at.y += if note.pitch == :flat { 30.0 * seconds } else { -70.0 * seconds }
  }

  notes.retain(note => note.age < lifetime)
  played = music.notes.first_where(note => {
    note.voice == :lead and from <= note.start * step_length < run.tape.head()
  }) else return

  height = F64(played.pitch - music.tonic - 12) * 6.0
  notes.push(FloatingNote { at: run.body.at - point(70.0, height), pitch: run.reel.pitch() })
}
