import ./song { Note }

test "only the melody's notes float, each once, as the head passes its start" {
  bass = Note { voice: :bass, start: 4, length: 2, pitch: 36 }
  lead = Note { voice: :lead, start: 8, length: 2, pitch: 76 }
  music = Song { title: "E", tonic: 60, notes: [bass, lead] }
  expect struck(music, 0, 100_000) is none and struck(music, 100_001, 200_000) is none
  expect struck(music, 100_000, 100_400) == 4.0
  expect struck(music, 100_400, 90_000) is none
}
