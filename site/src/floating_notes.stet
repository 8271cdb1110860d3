// The notes that are in the air, whether they rose from the cassette or from the tape player.
import ./notes { FloatingNote }

pub var all: List<FloatingNote> = []

pub fn add(note: FloatingNote) { @all.push(note) }
pub fn float_on(seconds: F64) { notes.float_on(edit @all, seconds) }
pub fn clear() { @all = [] }
