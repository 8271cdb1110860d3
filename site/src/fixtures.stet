// The things that a loop is thrown over. Each is drawn with its hook at the origin.
import ./room { Hook }

// `base` is the top of whatever is under the hook.
pub view Fixture(hook: Hook, base: F64) {
  live to_ceiling = -hook.at.y
  live to_floor = room.floor - hook.at.y

  <g
    class="hook"
    transform="translate({hook.at.x} {hook.at.y})"
    stroke-linecap="round"
    stroke-linejoin="round"
  >
    if hook.fixture is :pendant | :lantern | :plane | :plant {
      <path d="M 0 0 V {@to_ceiling}" stroke="#8c82b5" stroke-width="4"/>
    }
    match hook.fixture {
      :pencil => <Pencil/>
      :pendant => <Pendant/>
      :lantern => <Lantern/>
      :plane => <Plane/>
      :plant => <Plant/>
      :desk_lamp => <DeskLamp height={base - hook.at.y}/>
      :floor_lamp => <FloorLamp height={@to_floor}/>
      :bedpost => <Bedpost height={@to_floor}/>
      :peg => <Peg/>
    }
    if hook.fixture != :pencil {
      <circle r="11" fill="#ffd98a" stroke="#a8702c" stroke-width="3"/>
    }
  </g>
}

view Glow(y: F64, radius: F64) {
  <circle cy={y} r={radius} fill="url(#glow)"/>
}

// It's stuck in a cork board, point first.
view Pencil() {
  <Glow y={0.0} radius={300.0}/>
  <rect
    x="-150"
    y="-170"
    width="300"
    height="290"
    rx="10"
    fill="#9b6a4a"
    stroke="#5e3d33"
    stroke-width="14"
  />
  <g transform="rotate(-7)">
    <rect x="-115" y="-150" width="84" height="84" fill="#ffe28a"/>
    <path d="M -76 -124 l -22 16 l 22 16 Z M -50 -124 l -22 16 l 22 16 Z" fill="#5e3d33"/>
  </g>
  <rect x="52" y="30" width="64" height="62" fill="#9fe0d2" transform="rotate(6 84 60)"/>
  <g transform="rotate(-48)">
    <path d="M -70 -13 H 150 V 13 H -70 Z" fill="#ffc233"/>
    <path d="M -70 9 H 150" stroke="#e09512" stroke-width="8" stroke-linecap="butt"/>
    <path d="M -70 -13 L -118 0 L -70 13 Z" fill="#f6dcb4"/>
    <path d="M -101 -5 L -120 0 L -101 5 Z" fill="#2a2140"/>
    <rect x="160" y="-13" width="36" height="26" rx="8" fill="#ff8fa3"/>
    <rect x="148" y="-14" width="24" height="28" fill="#cfd3e6"/>
  </g>
}

view Pendant() {
  <Glow y={110.0} radius={480.0}/>
  <path d="M -110 105 L -380 760 H 380 L 110 105 Z" fill="url(#beam)"/>
  <circle cy="108" r="30" fill="#fff6d6"/>
  <path d="M -18 8 H 18 V 26 Q 104 34 116 108 H -116 Q -104 34 -18 26 Z" fill="#e8604c"/>
  <path d="M -80 80 Q -68 52 -34 44" fill="none" stroke="#ff9b85" stroke-width="8"/>
  <path d="M -116 108 H 116" stroke="#ffd9a8" stroke-width="7"/>
}

view Lantern() {
  <Glow y={105.0} radius={460.0}/>
  <rect x="-28" y="8" width="56" height="192" rx="6" fill="#a8483f"/>
  <ellipse cy="104" rx="94" ry="84" fill="url(#paper)"/>
  <g fill="none" stroke="#d9793f" stroke-opacity="0.5" stroke-width="3">
    <ellipse cy="104" rx="64" ry="84"/>
    <ellipse cy="104" rx="24" ry="84"/>
  </g>
  <path d="M 0 200 V 250 M -7 222 V 248 M 7 222 V 248" stroke="#e8604c" stroke-width="5"/>
}

view Plane() {
  <path d="M -60 78 L 0 0 L 52 48" fill="none" stroke="#8c82b5" stroke-width="3"/>
  <g transform="translate(0 92) rotate(-7)">
    <path d="M -140 -6 L -156 -58 H -126 L -92 -12 Z" fill="#ffb23f"/>
    <path d="M -142 -10 L 20 -24 H 92 Q 122 0 92 24 H 10 Z" fill="#3fb8ad"/>
    <path d="M 8 -40 L 20 26 M 62 -40 L 70 26 M 58 26 L 66 54" stroke="#d8cff0" stroke-width="4"/>
    <path d="M -14 -42 H 82 M -4 24 H 88" stroke="#fdf0d5" stroke-width="14"/>
    <path d="M 114 -42 V 42" stroke="#d8cff0" stroke-width="7"/>
    <circle cx="66" cy="58" r="14" fill="#1d1a2b" stroke="#8c82b5" stroke-width="3"/>
    <circle cx="-50" cy="-2" r="9" fill="#ff6b57" stroke="#fdf0d5" stroke-width="4"/>
  </g>
}

view Plant() {
  <path d="M -62 130 L 0 0 L 62 130 M 0 0 V 130" fill="none" stroke="#d8c7a8" stroke-width="4"/>
  <path d="M -68 124 H 68 Q 64 206 0 208 Q -64 206 -68 124 Z" fill="#d9825b"/>
  for (x, length) in [(-78, 6), (-38, 3), (34, 4), (76, 7)] key x {
    <path
      d="M {x / 2} 120 Q {x} 90 {x} 130 v {length * 27}"
      fill="none"
      stroke="#2c7d63"
      stroke-width="4"
    />
    for leaf in 0..length {
      <path
        d="M 0 0 Q 24 -18 40 10 Q 10 22 0 0 Z"
        fill={if leaf % 3 == 0 { "#5cc48e" } else { "#38a075" }}
        transform="translate({x} {112 + leaf * 31}) scale({1 - leaf % 2 * 2} 1)"
      />
    }
  }
}

view DeskLamp(height: F64) {
  <Glow y={130.0} radius={460.0}/>
  <path d="M -160 104 L -560 {height} H 40 L -8 166 Z" fill="url(#beam)"/>
  <path d="M 0 0 L 250 300 L 170 {height - 20.0}" fill="none" stroke="#2f9a94" stroke-width="16"/>
  <path d="M 70 50 L 252 262 M 268 340 L 208 {height - 70.0}" stroke="#8c82b5" stroke-width="5"/>
  <circle cx="250" cy="300" r="18" fill="#ffd98a"/>
  <path d="M 70 {height} q 100 -76 200 0 Z" fill="#2f9a94"/>
  <g transform="translate(-22 10) rotate(24)">
    <circle cy="136" r="30" fill="#fff6d6"/>
    <path d="M -28 0 H 28 V 44 Q 82 66 86 136 H -86 Q -82 66 -28 44 Z" fill="#3fb8ad"/>
  </g>
}

view FloorLamp(height: F64) {
  <Glow y={130.0} radius={560.0}/>
  <path d="M 0 0 V {height - 10.0}" stroke="#b9854a" stroke-width="13"/>
  <path d="M 44 190 V 280" stroke="#ffd98a" stroke-width="5" stroke-dasharray="0 9"/>
  <path d="M -100 {height} q 100 -66 200 0 Z" fill="#b9854a"/>
  <path d="M -72 30 H 72 L 128 196 H -128 Z" fill="url(#paper)"/>
  <path d="M -72 30 H 72 M -128 196 H 128" stroke="#d9793f" stroke-width="9"/>
}

view Bedpost(height: F64) {
  <Glow y={0.0} radius={240.0}/>
  <path d="M -9 0 H 9 L 26 {height} H -26 Z" fill="#8a5640"/>
  <path d="M -3 60 L -12 {height}" stroke="#b07555" stroke-width="5"/>
  <g fill="#a5694b">
    <circle cy="42" r="30"/>
    for y in [96.0, 124.0, height - 520.0, height - 490.0] key y.to_fixed(0) {
      <ellipse cy={y} rx="31" ry="11"/>
    }
  </g>
}

// A pair of headphones hangs on it.
view Peg() {
  <rect x="-130" y="-30" width="260" height="60" rx="12" fill="#8a5640"/>
  <path d="M -92 0 h .1 M 92 0 h .1" stroke="#5e3d33" stroke-width="12"/>
  <path d="M -76 130 C -104 -56 104 -56 76 130" fill="none" stroke="#cfd3e6" stroke-width="9"/>
  <path d="M -66 116 V 156 M 66 116 V 156" stroke="#ff8a3d" stroke-width="42"/>
  <path d="M 72 176 C 90 300 10 280 30 390" fill="none" stroke="#14111f" stroke-width="5"/>
}
