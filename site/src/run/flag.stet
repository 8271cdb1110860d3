// The latest hard catch, whose worst tension the gauge marks with a flag.
part of run

// The gauge marks a hard catch for a second and a half, which is longer than any frame.
const steps_marked = 375

// One unbroken spell over the limit: its worst tension, and how long ago it was last over.
data HardCatch { worst: Int, steps_since: Int = 0 }

// The tension that the gauge marks, if any.
pub fn Run.mark(self) -> Int? {
  // Rule 3: the flag keeps the worst tension for 1.5 s of play.
  claim (result is not none) == (@latest_catch is some(latest) and latest.steps_since * 4 <= 1500)
  claim result is none or result == @latest_catch?.worst

  latest = try @latest_catch
  if latest.steps_since <= steps_marked { latest.worst } else { none }
}

pub fn Run.was_strained_within(self, seconds: F64) -> Bool {
  @latest_catch is some(latest) and F64(latest.steps_since) * step_seconds < seconds
}

// What the latest hard catch will be after a step at this tension.
fn Run.catch_after(self, tension: Int) -> HardCatch? {
  if tension <= @tape.limit() {
    return @latest_catch.map(latest => HardCatch { ..latest, steps_since: latest.steps_since + 1 })
  }

  if @tension > @tape.limit() and @latest_catch is some(latest) {
    return HardCatch { worst: max(latest.worst, tension) }
  }

  HardCatch { worst: tension }
}
