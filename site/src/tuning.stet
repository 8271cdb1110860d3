// Which parts of the song have been heard in tune. The song is judged at the middle of each eighth
// note, and a part that's wound back gets another try.
import ./tape

pub const part_count = 96
pub const part_length = tape.song_length / part_count

pub type Tuning { pub readonly is_in_tune: List<Bool> }
  claim @is_in_tune.size == part_count

pub fn Tuning.new() -> Tuning {
  claim every is_marked in result.is_in_tune { not is_marked }

  Tuning { is_in_tune: List.filled(part_count, false) }
}

// Records that the places `from..to` have been played in tune.
pub fn Tuning.mark(edit self, from: Int, to: Int) {
  claim every part in 0..part_count {
    @is_in_tune[part] == ((old @is_in_tune)[part] or from <= middle_of(part) < to)
  }

  for part, edit is_marked in @is_in_tune {
    if from <= middle_of(part) < to { is_marked = true }
  }
}

pub fn middle_of(part: Int) -> Int {
  claim 2 * part_count * result == (2 * part + 1) * tape.song_length

  part * part_length + part_length / 2
}

// This rounds down, so that 100 means all of it.
pub fn Tuning.percent(self) -> Int {
  claim result * part_count
    <= 100 * @is_in_tune.count(is_marked => is_marked)
    < (result + 1) * part_count
  claim (result == 100) == @is_in_tune.all(is_marked => is_marked)

  @is_in_tune.count(is_marked => is_marked) * 100 / part_count
}
