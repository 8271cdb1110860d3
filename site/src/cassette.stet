// The cassette, drawn around the origin with its open edge at the top.
import ./tape { Tape }

const hub_radius = 7.0

// The tape on a reel fills an area that's in proportion to its length.
fn pack_radius(length: Int) -> F64 {
  (hub_radius * hub_radius + 420.0 * F64(length) / F64(tape.total_length)).sqrt()
}

pub view Cassette(reels: Tape) {
  <g class="cassette">
    <rect
      x="-62"
      y="-39"
      width="124"
      height="78"
      rx="7"
      fill="#1d1a2b"
      stroke="#8f86b8"
      stroke-width="1.5"
    />
    <path d="M -38 -39 L -32 -26 H 32 L 38 -39 Z" fill="#38324f"/>
    <path
      d="M -20 -33 h .1 M 20 -33 h .1 M -56 -33 h .1 M 56 -33 h .1"
      stroke="#aaa2cf"
      stroke-width="3.5"
      stroke-linecap="round"
    />
    <rect x="-55" y="-23" width="110" height="56" rx="4" fill="#fdf0d5"/>
    <path d="M -55 -5 H 55" stroke="#ffb23f" stroke-width="7"/>
    <path d="M -55 2 H 55" stroke="#ff6b57" stroke-width="7"/>
    <path d="M -55 9 H 55" stroke="#2fb5a8" stroke-width="7"/>
    <svg x="-38" y="-15" width="76" height="28" viewBox="-38 -14 76 28">
      <rect x="-38" y="-14" width="76" height="28" rx="5" fill="#14111f"/>
      <Spool x={-22.0} length={reels.supply}/>
      <Spool x={22.0} length={reels.take_up}/>
    </svg>
    <text y="28" text-anchor="middle" font-size="12" font-weight="800" fill="#2a2140">
      "SIDE A"
    </text>
  </g>
}

view Spool(x: F64, length: Int) {
  <g transform="translate({x} 0) rotate({(pack_radius(length) * 700.0).to_fixed(1)})">
    <circle class="pack" r={pack_radius(length).to_fixed(1)} fill="#a85c2c"/>
    <circle r={hub_radius} fill="#fdf0d5"/>
    <circle r="4" fill="#14111f" stroke="#14111f" stroke-width="3" stroke-dasharray="4.4 4"/>
  </g>
}
