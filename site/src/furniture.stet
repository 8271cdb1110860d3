// The furniture. What the cassette can land on is drawn from the room's own measurements, with its
// top left corner at the origin.
import ./paints { Paint }
import ./point { Point }
import ./room { Solid, player_width }

fn width(solid: Solid) -> F64 { solid.right - solid.left }
fn height(solid: Solid) -> F64 { room.floor - solid.top }

pub view Furniture(solid: Solid, paint: Paint) {
  <g class="solid {solid.piece.name}" transform="translate({solid.left} {solid.top})">
    match solid.piece {
      :ground => {}
      :desk => <Desk solid={solid}/>
      :dresser => <Dresser solid={solid}/>
      :bed => <Bed solid={solid} quilt={paint.quilt}/>
      :bookcase => <Bookcase solid={solid}/>
      :cupboard => <Cupboard solid={solid}/>
    }
  </g>
}

view Desk(solid: Solid) {
  <g transform="translate(130 -290)">
    <path d="M 110 250 H 230 L 260 290 H 80 Z" fill="#554b82"/>
    <rect width="340" height="260" rx="22" fill="#6a609c"/>
    <rect x="28" y="26" width="284" height="196" rx="20" fill="#14303c"/>
    <path
      d="M 58 66 h 120 M 58 100 h 190 M 58 134 h 80 M 58 180 h 22"
      stroke="#3fb8ad"
      stroke-width="12"
    />
  </g>
  <path d="M 560 -16 h 220 M 590 -78 h 170" stroke="#a8483f" stroke-width="32"/>
  <path d="M 574 -47 h 200" stroke="#48709e" stroke-width="30"/>
  <path
    d="M 880 -76 h 64 v 76 h -64 Z M 944 -60 q 40 20 0 42"
    fill="#8c82b5"
    stroke="#8c82b5"
    stroke-width="8"
  />
  <rect x="20" width={width(solid) - 40.0} height={height(solid)} fill="#33212f"/>
  for x in [20.0, width(solid) - 400.0] key x.to_fixed(0) {
    <Drawers x={x} width={380.0} height={height(solid)}/>
  }
  <rect width={width(solid)} height="36" rx="8" fill="#a5694b"/>
}

// One of these stands at each end of the route.
pub view Wardrobe(left: F64) {
  <g transform="translate({left} 0)">
    <rect width="900" height={room.floor} fill="#3d2634"/>
    <path d="M 40 80 h 400 v 1160 h -400 Z M 460 80 h 400 v 1160 h -400 Z" fill="#4f303a"/>
    <path d="M 40 1270 h 820 v 280 h -820 Z" fill="#4f303a"/>
    <path d="M 404 680 v 110 M 496 680 v 110 M 390 1410 h 120" stroke="#8a6a4a" stroke-width="16"/>
  </g>
}

view Drawers(x: F64, width: F64, height: F64) {
  live step = (height - 56.0) / 3.0

  <g transform="translate({x} 0)">
    <rect width={width} height={height} fill="#5e3d33"/>
    for row in 0..3 {
      top = 46.0 + F64(row) * @step
      <rect x="18" y={top} width={width - 36.0} height={@step - 12.0} rx="6" fill="#7a4c3c"/>
      <circle cx={width / 2.0} cy={top + @step / 2.0 - 6.0} r="9" fill="#c9964f"/>
    }
  </g>
}

view Dresser(solid: Solid) {
  <g transform="translate(130 0)">
    <circle cy="-130" r="230" fill="url(#glow)"/>
    <path d="M -18 -220 H 18 L 40 -70 H -40 Z" fill="#b8437c"/>
    <path
      d="M 4 -172 v 10 M -6 -112 v 14"
      stroke="#ffb23f"
      stroke-width="28"
      stroke-linecap="round"
    />
    <path
      d="M -40 -70 H 40 L 20 -36 L 42 0 H -42 L -20 -36 Z M -18 -220 l 5 -30 h 26 l 5 30 Z"
      fill="#8c82b5"
    />
  </g>
  <g transform="translate(790 -76)">
    <path
      d="M -52 -68 A 86 86 0 0 0 -40 76 H 40 A 86 86 0 0 0 52 -68 Z"
      fill="#5a9ad0"
      fill-opacity="0.45"
    />
    <path d="M -30 10 q 24 -28 48 0 l 18 -14 v 28 l -18 -14 q -24 28 -48 0" fill="#ff8a3d"/>
  </g>
  <Drawers x={10.0} width={width(solid) / 2.0 - 10.0} height={height(solid)}/>
  <Drawers x={width(solid) / 2.0} width={width(solid) / 2.0 - 10.0} height={height(solid)}/>
  <rect width={width(solid)} height="32" rx="8" fill="#a5694b"/>
}

// Nothing stands on this or the cupboard, since the cassette skims their tops.
view Bookcase(solid: Solid) {
  live (columns, rows) = ((width(solid) / 400.0).round(), (height(solid) / 190.0).round())
  live (across, down) = ((width(solid) - 24.0) / @columns, (height(solid) - 50.0) / @rows)

  <rect width={width(solid)} height={height(solid)} fill="#7a4c3c"/>
  for column in 0..@columns.to_int_clamped(1, 9) {
    for row in 0..@rows.to_int_clamped(1, 9) {
      <g transform="translate({24.0 + F64(column) * @across} {42.0 + F64(row) * @down})">
        <Cubby width={@across - 24.0} height={@down - 20.0} number={column * 4 + row}/>
      </g>
    }
  }
  <rect width={width(solid)} height="32" rx="8" fill="#a5694b"/>
}

// Its number decides what's in it.
view Cubby(width: F64, height: F64, number: Int) {
  <rect width={width} height={height} fill="#33212f"/>
  if number % 5 == 1 {
    <rect x="40" y={height - 104.0} width={width - 80.0} height="104" rx="8" fill="#3f8f9e"/>
    <path d="M {width / 2.0 - 34.0} {height - 62.0} h 68" stroke="#d8cff0" stroke-width="30"/>
  } else {
    for book in 0..6 + number * 7 % 4 {
      <path
        d="M {26 + book * 36} {height} v {-86 - (book + number) * 37 % 44}"
        stroke="hsl({book * 67 + number * 110} 36% 50%)"
        stroke-width="32"
      />
    }
  }
}

view Cupboard(solid: Solid) {
  live door = width(solid) / 2.0 - 33.0

  <rect width={width(solid)} height={height(solid)} fill="#5e3d33"/>
  for x in [28.0, 38.0 + @door] key x.to_fixed(0) {
    <g transform="translate({x} 52)">
      <rect width={@door} height={height(solid) - 240.0} rx="6" fill="#7a4c3c"/>
      <rect x="44" y="44" width={@door - 88.0} height={height(solid) - 328.0} fill="#6c4437"/>
      <rect y={height(solid) - 226.0} width={@door} height="140" rx="6" fill="#7a4c3c"/>
      <circle cx={@door / 2.0} cy={height(solid) - 156.0} r="9" fill="#c9964f"/>
    </g>
  }
  <path d="M {@door + 7.0} 250 v 80 m 52 0 v -80" stroke="#c9964f" stroke-width="12"/>
  <path
    d="M 150 150 l 14 34 l 37 3 l -28 24 l 9 36 l -32 -19 l -32 19 l 9 -36 l -28 -24 l 37 -3 Z"
    fill="#ffe28a"
    opacity="0.8"
  />
  <rect width={width(solid)} height="32" rx="8" fill="#a5694b"/>
}

view Bed(solid: Solid, quilt: Literal) {
  <rect
    y="150"
    width={width(solid)}
    height={height(solid) - 150.0}
    fill="#151029"
    fill-opacity="0.7"
  />
  <rect y="130" width={width(solid)} height="90" fill="#7a4c3c"/>
  <rect x="50" y="-84" width="380" height="110" rx="52" fill="#b9aedb" transform="rotate(6 50 0)"/>
  <rect x="20" width={width(solid) - 40.0} height="140" rx="40" fill="#d8cff0"/>
  <rect x="480" y="-10" width={width(solid) - 500.0} height="210" rx="40" fill={quilt}/>
  for row in 0..3 {
    <path
      d="M {640 + row % 2 * 70} {28 + row * 66} H {width(solid) - 60.0}"
      stroke={if row == 1 { "#e8915c" } else { "#3f8f9e" }}
      stroke-width="60"
      stroke-dasharray="70 70"
    />
  }
  <rect x="470" y="-14" width="130" height="220" rx="30" fill="#efe6ff"/>
  <g transform="translate({width(solid) - 420.0} -8)"><Cat/></g>
}

view Cat() {
  <path d="M -110 0 Q -120 -104 0 -104 Q 120 -104 124 0 Z" fill="#d98a4a"/>
  <path d="M -10 -102 l 8 36 M 30 -100 l 2 34 M 68 -88 l -6 32" stroke="#a85c2c" stroke-width="12"/>
  <path d="M -156 -62 l 2 -52 l 40 30 M -98 -84 l 38 -26 l 2 54" fill="#e69c5c"/>
  <ellipse cx="-106" cy="-44" rx="56" ry="44" fill="#e69c5c"/>
  <g fill="none" stroke-linecap="round">
    <path d="M -138 -44 q 10 10 20 0 M -94 -44 q 10 10 20 0" stroke="#5e3d33" stroke-width="5"/>
    <path d="M 116 -16 Q 130 30 -10 4" stroke="#a85c2c" stroke-width="26"/>
  </g>
}

// The cassette ends up behind this one's door, which is `Room.player_door`.
pub view TapePlayer(at: Point, thump: F64) {
  live middle = player_width / 2.0

  <g transform="translate({at.x} {at.y})">
    <circle cx={@middle} cy="120" r="560" fill="url(#glow)"/>
    <path
      d="M 80 10 V -70 H {player_width - 80.0} V 10"
      fill="none"
      stroke="#8c82b5"
      stroke-width="22"
      stroke-linejoin="round"
    />
    <path d="M 200 -8 h 230" stroke="#fdf0d5" stroke-width="24" stroke-dasharray="38 10"/>
    <rect x="10" width={player_width - 20.0} height={room.floor - at.y} rx="28" fill="#c9c4de"/>
    <rect x="44" y="30" width={player_width - 88.0} height="62" rx="10" fill="#14303c"/>
    <path
      d="M 70 61 H {player_width - 70.0}"
      stroke="#5fe3c0"
      stroke-width="26"
      stroke-dasharray="4 18"
    />
    <path d="M 400 36 v 50" stroke="#ff6b57" stroke-width="7"/>
    for x in [122.0, player_width - 122.0] key x.to_fixed(0) {
      <g transform="translate({x} 226)">
        <circle r="86" fill="#2a2140" stroke="#ff6b57" stroke-width="9"/>
        <circle r={54.0 + 14.0 * thump} fill="#3a3158"/>
        <circle r={24.0 + 10.0 * thump} fill="#8c82b5"/>
      </g>
    }
    <rect
      x={@middle - 80.0}
      y="152"
      width="160"
      height="116"
      rx="10"
      fill="#14111f"
      stroke="#ffb23f"
      stroke-width="7"
    />
    <path d="M {@middle - 14.0} 296 l 34 20 l -34 20 Z" fill="#2a2140"/>
  </g>
}
