import ./song { Note }

expect time_at(0) == "0:00.0" and time_at(739_999) == "0:07.3" and time_at(2_400_000) == "0:24.0"

test "the strip draws each note of the melody at its time, with higher notes higher up" {
  low = Note { voice: :lead, start: 8, length: 4, pitch: 60 }
  high = Note { voice: :lead, start: 96, length: 2, pitch: 72 }
  bass = Note { voice: :bass, start: 0, length: 4, pitch: 36 }
  music = Song { title: "C", tonic: 60, notes: [bass, low, high] }
  expect melody(music) == "M100 90h46M1200 48h21"
}
