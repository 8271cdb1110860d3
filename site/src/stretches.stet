// The stretches that rooms are made of. Each takes the autopilot ten seconds, since four of those,
// less what the pencils wind back, just cover the song. Moving a hook by a centimeter can spoil
// that, and moving one changes a room that people have a best in.
import ./point { point }
import ./room { Decoration, Fixture, Hook, Ornament, Piece, Solid, Stretch, floor }

fn hook(fixture: Fixture, x: F64, y: F64) -> Hook { Hook { fixture, at: point(x, y) } }

fn solid(piece: Piece, left: F64, right: F64, top: F64) -> Solid {
  Solid { piece, left, right, top }
}

fn ornament(decoration: Decoration, x: F64, y: F64 = floor) -> Ornament {
  Ornament { decoration, at: point(x, y) }
}

pub const song_one: [Stretch; 4] = [
  Stretch {
    kind: :descent,
    length: 2850.0,
    hooks: [
      hook(:pendant, 400.0, 290.0),
      hook(:plane, 1000.0, 380.0),
      hook(:pendant, 1600.0, 470.0),
      hook(:desk_lamp, 2200.0, 600.0),
    ],
    solids: [solid(:desk, 1100.0, 2550.0, 1290.0)],
    ornaments: [
      ornament(:door, -330.0),
      ornament(:books, 620.0, 1080.0),
      ornament(:sunset_poster(-3.0), 1730.0, 700.0),
    ],
  },
  Stretch {
    kind: :descent,
    length: 2920.0,
    hooks: [
      hook(:plant, 410.0, 280.0),
      hook(:lantern, 1030.0, 370.0),
      hook(:lantern, 1650.0, 470.0),
      hook(:floor_lamp, 2270.0, 590.0),
    ],
    solids: [solid(:dresser, 500.0, 1500.0, 1260.0)],
    ornaments: [
      ornament(:guitar, 80.0),
      ornament(:night_window, 700.0, 250.0),
      ornament(:beanbag, 2700.0),
    ],
  },
  Stretch {
    kind: :descent,
    length: 3030.0,
    hooks: [
      hook(:bedpost, 430.0, 300.0),
      hook(:lantern, 1080.0, 370.0),
      hook(:plane, 1730.0, 460.0),
      hook(:bedpost, 2380.0, 560.0),
    ],
    solids: [solid(:bed, 430.0, 2380.0, 1300.0)],
    ornaments: [
      ornament(:fairy_lights, 450.0, 170.0),
      ornament(:record_poster(2.0), 680.0, 690.0),
      ornament(:sunset_poster(-2.0), 1230.0, 720.0),
      ornament(:books, 1630.0, 1060.0),
      ornament(:skateboard, 2830.0),
    ],
  },
  Stretch {
    kind: :descent,
    length: 3000.0,
    hooks: [
      hook(:peg, 430.0, 320.0),
      hook(:plant, 1080.0, 400.0),
      hook(:pendant, 1730.0, 500.0),
      hook(:floor_lamp, 2350.0, 620.0),
    ],
    ornaments: [ornament(:night_window, 650.0, 250.0), ornament(:beanbag, 1700.0)],
  },
]

// Any other song starts over the bed, with its hooks just where song 1 has them.
fn bedside(second: Fixture, third: Fixture, ornaments: [Ornament]) -> Stretch {
  fixtures = [Fixture.bedpost, second, third, :bedpost]
  Stretch {
    ..song_one[0],
    hooks: List.filled_by(4, i => Hook { ..song_one[0].hooks[i], fixture: fixtures[i] }),
    solids: [solid(:bed, 400.0, 2200.0, 1300.0)],
    ornaments: [ornament(:door, -330.0)] + ornaments,
  }
}

pub const openings: [Stretch; 3] = [
  bedside(:lantern, :plane, [
    ornament(:fairy_lights, 400.0, 130.0),
    ornament(:sunset_poster(2.0), 580.0, 720.0),
    ornament(:books, 1080.0, 1040.0),
  ]),
  bedside(:plane, :pendant, [ornament(:night_window, 680.0, 250.0)]),
  bedside(:pendant, :plant, [
    ornament(:books, 560.0, 1020.0),
    ornament(:record_poster(-2.0), 1190.0, 690.0),
    ornament(:sunset_poster(3.0), 1800.0, 740.0),
  ]),
]

// From a low pencil, each hook is higher than the last. Letting go early leaves the next out of
// reach.
pub const climbs: [Stretch; 3] = [
  Stretch {
    kind: :climb,
    pencil_y: 860.0,
    length: 2490.0,
    hooks: [
      hook(:floor_lamp, 360.0, 760.0),
      hook(:peg, 910.0, 620.0),
      hook(:plant, 1520.0, 520.0),
      hook(:pendant, 2010.0, 400.0),
    ],
    ornaments: [
      ornament(:sunset_poster(2.0), 480.0, 230.0),
      ornament(:books, 1100.0, 1080.0),
      ornament(:beanbag, 1650.0),
      ornament(:fairy_lights, 60.0, 110.0),
    ],
  },
  Stretch {
    kind: :climb,
    pencil_y: 860.0,
    length: 2570.0,
    hooks: [
      hook(:peg, 310.0, 750.0),
      hook(:floor_lamp, 920.0, 650.0),
      hook(:lantern, 1300.0, 590.0),
      hook(:lantern, 1690.0, 480.0),
      hook(:plane, 2070.0, 410.0),
    ],
    ornaments: [
      ornament(:books, 180.0, 480.0),
      ornament(:skateboard, 280.0),
      ornament(:record_poster(-2.0), 1750.0, 790.0),
      ornament(:guitar, 1400.0),
    ],
  },
  Stretch {
    kind: :climb,
    pencil_y: 860.0,
    length: 2580.0,
    hooks: [
      hook(:floor_lamp, 340.0, 760.0),
      hook(:plane, 880.0, 690.0),
      hook(:pendant, 1540.0, 620.0),
      hook(:plant, 2100.0, 440.0),
    ],
    ornaments: [
      ornament(:night_window, 620.0, 250.0),
      ornament(:beanbag, 950.0),
      ornament(:skateboard, 1500.0),
    ],
  },
]

// One hook is so far from the last that it's ringed only in flight, and then takes a long loop.
pub const wide_gaps: [Stretch; 3] = [
  Stretch {
    kind: :wide_gap,
    length: 3410.0,
    hooks: [
      hook(:peg, 320.0, 350.0),
      hook(:pendant, 1040.0, 280.0),
      hook(:plane, 2180.0, 320.0),
      hook(:floor_lamp, 2780.0, 710.0),
    ],
    solids: [solid(:dresser, 100.0, 1100.0, 1260.0)],
    ornaments: [
      ornament(:night_window, 1190.0, 250.0),
      ornament(:skateboard, 1750.0),
    ],
  },
  Stretch {
    kind: :wide_gap,
    length: 3310.0,
    hooks: [
      hook(:plant, 310.0, 260.0),
      hook(:pendant, 1430.0, 290.0),
      hook(:plane, 2080.0, 390.0),
      hook(:floor_lamp, 2660.0, 560.0),
    ],
    ornaments: [
      ornament(:sunset_poster(-2.0), 740.0, 480.0),
      ornament(:beanbag, 850.0),
      ornament(:books, 1750.0, 1060.0),
      ornament(:guitar, 2330.0),
    ],
  },
  Stretch {
    kind: :wide_gap,
    length: 2860.0,
    hooks: [
      hook(:lantern, 380.0, 260.0),
      hook(:plane, 1230.0, 270.0),
      hook(:lantern, 2360.0, 260.0),
    ],
    solids: [solid(:dresser, 0.0, 1000.0, 1260.0)],
    ornaments: [
      ornament(:fairy_lights, 400.0, 110.0),
      ornament(:record_poster(3.0), 1670.0, 480.0),
      ornament(:beanbag, 1900.0),
    ],
  },
]

// Each dip only just clears the furniture, so the brake has to keep the loop short.
pub const low_passes: [Stretch; 3] = [
  Stretch {
    kind: :low_pass,
    length: 2740.0,
    hooks: [
      hook(:pendant, 470.0, 390.0),
      hook(:lantern, 1010.0, 350.0),
      hook(:plane, 1530.0, 340.0),
      hook(:floor_lamp, 2220.0, 470.0),
    ],
    solids: [solid(:bookcase, 660.0, 1880.0, 970.0)],
    ornaments: [
      ornament(:skateboard, 120.0),
      ornament(:fairy_lights, 300.0, 110.0),
      ornament(:sunset_poster(2.0), 1760.0, 480.0),
    ],
  },
  Stretch {
    kind: :low_pass,
    length: 2710.0,
    hooks: [
      hook(:lantern, 310.0, 380.0),
      hook(:plane, 840.0, 460.0),
      hook(:pendant, 1360.0, 440.0),
      hook(:peg, 2050.0, 470.0),
    ],
    solids: [solid(:cupboard, 160.0, 800.0, 840.0), solid(:bookcase, 960.0, 1760.0, 970.0)],
    ornaments: [ornament(:record_poster(-3.0), 1560.0, 200.0), ornament(:guitar, 1920.0)],
  },
  Stretch {
    kind: :low_pass,
    length: 2560.0,
    hooks: [
      hook(:lantern, 310.0, 370.0),
      hook(:pendant, 880.0, 440.0),
      hook(:plant, 1430.0, 460.0),
      hook(:plane, 2060.0, 480.0),
    ],
    solids: [solid(:cupboard, 480.0, 1280.0, 900.0), solid(:bookcase, 1280.0, 2110.0, 1090.0)],
    ornaments: [
      ornament(:beanbag, 170.0),
      ornament(:sunset_poster(-2.0), 1620.0, 560.0),
      ornament(:books, 980.0, 290.0),
    ],
  },
]

// The hooks are close together, so a swing is short, and one that's held too long misses the next.
pub const quick_runs: [Stretch; 3] = [
  Stretch {
    kind: :quick_run,
    length: 2840.0,
    hooks: [
      hook(:lantern, 420.0, 270.0),
      hook(:lantern, 710.0, 280.0),
      hook(:lantern, 980.0, 360.0),
      hook(:lantern, 1250.0, 450.0),
      hook(:plane, 1640.0, 540.0),
      hook(:plant, 1930.0, 630.0),
      hook(:floor_lamp, 2220.0, 710.0),
    ],
    solids: [solid(:desk, 620.0, 2070.0, 1290.0)],
    ornaments: [
      ornament(:guitar, 260.0),
      ornament(:books, 1500.0, 330.0),
    ],
  },
  Stretch {
    kind: :quick_run,
    length: 2680.0,
    hooks: [
      hook(:plant, 430.0, 350.0),
      hook(:pendant, 780.0, 270.0),
      hook(:plant, 1170.0, 400.0),
      hook(:pendant, 1490.0, 390.0),
      hook(:plant, 1770.0, 550.0),
      hook(:pendant, 2150.0, 540.0),
    ],
    solids: [solid(:desk, 780.0, 2230.0, 1290.0)],
    ornaments: [ornament(:beanbag, 380.0), ornament(:sunset_poster(3.0), 560.0, 740.0)],
  },
  Stretch {
    kind: :quick_run,
    length: 2960.0,
    hooks: [
      hook(:peg, 460.0, 420.0),
      hook(:lantern, 740.0, 420.0),
      hook(:plant, 990.0, 530.0),
      hook(:lantern, 1280.0, 530.0),
      hook(:pendant, 1580.0, 560.0),
      hook(:desk_lamp, 1850.0, 640.0),
      hook(:plane, 2210.0, 680.0),
      hook(:floor_lamp, 2480.0, 740.0),
    ],
    solids: [solid(:desk, 740.0, 2190.0, 1290.0)],
    ornaments: [
      ornament(:fairy_lights, 400.0, 130.0),
      ornament(:skateboard, 180.0),
    ],
  },
]
