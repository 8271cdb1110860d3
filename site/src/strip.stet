// The whole song, drawn as a strip of tape: its melody, what's been in tune, and its creases.
import ./song { Song }
import ./tape { Crease }
import ./tuning { Tuning }

// The strip's own units are hundredths of a second.
const width = tape.song_length / 1000
const sixteenth_width: F64 = F64(width) / F64(song.sixteenth_count)

// A place as a time, such as 0:07.3. It rounds down, as a tape counter does.
pub fn time_at(place: Int) -> Text {
  tenths = place * 10 / tape.per_second
  "0:{(tenths / 10).zero_pad(2)}.{tenths % 10}"
}

pub view Strip(music: Song, heard: Tuning, creases: [Crease], head: Int) {
  <svg
    class="strip"
    viewBox="0 0 {width} 100"
    preserveAspectRatio="none"
    role="img"
    aria-label="The song's tape"
  >
    <rect class="oxide" width={width} height="100"/>
    <path class="tuned" d={tuned_parts(heard)}/>
    <path class="melody" d={melody(music)}/>
    for i, crease in creases key i { <Scar from={crease.from / 1000} to={crease.to / 1000}/> }
    <path class="head" d="M {head / 1000} 0 v 100"/>
  </svg>
}

view Scar(from: Int, to: Int) {
  <rect class="scar" x={from} width={to - from} height="100"/>
  <path class="kink" d="M {(from + to) / 2} 0 l -8 20 l 16 20 l -16 20 l 16 20 l -8 20"/>
}

fn tuned_parts(heard: Tuning) -> Text {
  part_width = width / tuning.part_count
  var path = ""
  for part, is_in_tune in heard.is_in_tune {
    if is_in_tune {
      path += "M{part * part_width} 0h{part_width}v100h-{part_width}z"
    }
  }

  path
}

fn melody(music: Song) -> Text {
  var path = ""
  for note in music.notes {
    if note.voice != :lead { continue }
    height = (note.pitch - music.tonic) * 7 / 2
    path += "M{F64(note.start) * sixteenth_width} {90 - height}h{F64(note.length) * sixteenth_width - 4.0}"
  }

  path
}
