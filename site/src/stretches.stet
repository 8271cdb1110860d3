// The stretches that rooms are made of.
import ./point { point }
import ./room { Decoration, Fixture, Hook, Ornament, Piece, Solid, Stretch, floor }

fn hook(fixture: Fixture, x: F64, y: F64) -> Hook { Hook { fixture, at: point(x, y) } }

fn solid(piece: Piece, left: F64, right: F64, top: F64) -> Solid {
  Solid { piece, left, right, top }
}

fn ornament(decoration: Decoration, x: F64, y: F64 = floor) -> Ornament {
  Ornament { decoration, at: point(x, y) }
}

pub const song_one: [Stretch; 4] = [
  Stretch {
    length: 2850.0,
    hooks: [
      hook(:pendant, 400.0, 290.0),
      hook(:plane, 1000.0, 380.0),
      hook(:pendant, 1600.0, 470.0),
      hook(:desk_lamp, 2200.0, 600.0),
    ],
    solids: [solid(:desk, 1100.0, 2550.0, 1290.0)],
    ornaments: [
      ornament(:door, -330.0),
      ornament(:books, 620.0, 1080.0),
      ornament(:sunset_poster(-3.0), 1730.0, 700.0),
    ],
  },
  Stretch {
    length: 2920.0,
    hooks: [
      hook(:plant, 410.0, 280.0),
      hook(:lantern, 1030.0, 370.0),
      hook(:lantern, 1650.0, 470.0),
      hook(:floor_lamp, 2270.0, 590.0),
    ],
    solids: [solid(:dresser, 500.0, 1500.0, 1260.0)],
    ornaments: [
      ornament(:guitar, 80.0),
      ornament(:night_window, 700.0, 250.0),
      ornament(:beanbag, 2700.0),
    ],
  },
  Stretch {
    length: 3030.0,
    hooks: [
      hook(:bedpost, 430.0, 300.0),
      hook(:lantern, 1080.0, 370.0),
      hook(:plane, 1730.0, 460.0),
      hook(:bedpost, 2380.0, 560.0),
    ],
    solids: [solid(:bed, 430.0, 2380.0, 1300.0)],
    ornaments: [
      ornament(:fairy_lights, 450.0, 170.0),
      ornament(:record_poster(2.0), 680.0, 690.0),
      ornament(:sunset_poster(-2.0), 1230.0, 720.0),
      ornament(:books, 1630.0, 1060.0),
      ornament(:skateboard, 2830.0),
    ],
  },
  Stretch {
    length: 3000.0,
    hooks: [
      hook(:peg, 430.0, 320.0),
      hook(:plant, 1080.0, 400.0),
      hook(:pendant, 1730.0, 500.0),
      hook(:floor_lamp, 2350.0, 620.0),
    ],
    ornaments: [ornament(:night_window, 650.0, 250.0), ornament(:beanbag, 1700.0)],
  },
]
