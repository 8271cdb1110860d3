test "a number always gives the same song, and the next number gives another" {
  expect Song(7) == Song(7) and Song(7).notes != Song(8).notes
}

test "every song fits the tape, stays in its key and ends at home" (seed: Seed) {
  song = Song(seed)
  for note in song.notes {
    expect 0 <= note.start and note.start + note.length <= 192
    if note.voice is :kick | :snare | :hat { continue }
    expect [0, 2, 4, 5, 7, 9, 11].has((note.pitch - song.tonic).floor_mod(12))
    expect 33 <= note.pitch <= 99
  }

  melody = song.notes.filter(note => note.voice == :lead)
  expect every bar in 0..12 { melody.any(note => note.start == bar * 16) }
  expect melody.last()?.pitch == song.tonic + 12
}

expect beats("x--x..x-", 2) == [(32, 3), (35, 1), (38, 2)]
