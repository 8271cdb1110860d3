// Everything in the room that stays still.
import ./decor { Decor }
import ./fixtures { Fixture }
import ./furniture { Furniture, Wardrobe }
import ./paints { Paint }
import ./room { Room }

// The walls run on past the room's ends, to fill a window of any shape.
const margin = 4000.0

pub view Scenery(bedroom: Room, paint: Paint) {
  <Gradients paint={paint}/>
  <Walls span={bedroom.width + 2.0 * margin} paint={paint}/>
  for i, ornament in bedroom.ornaments key i { <Decor ornament={ornament} paint={paint}/> }
  <Wardrobe left={-900.0}/>
  <Wardrobe left={bedroom.width}/>
  for i, solid in bedroom.solids key i { <Furniture solid={solid} paint={paint}/> }
  for i, hook in bedroom.hooks key i { <Fixture hook={hook} base={bedroom.top_at(hook.at.x)}/> }
}

view Gradients(paint: Paint) {
  <defs>
    <radialGradient id="glow">
      <stop offset="0" stop-color="#ffc06a" stop-opacity="0.42"/>
      <stop offset="0.4" stop-color="#ff9a5c" stop-opacity="0.14"/>
      <stop offset="1" stop-color="#ff9a5c" stop-opacity="0"/>
    </radialGradient>
    <linearGradient id="beam" x2="0" y2="1">
      <stop offset="0" stop-color="#ffe2a0" stop-opacity="0.2"/>
      <stop offset="1" stop-color="#ffe2a0" stop-opacity="0"/>
    </linearGradient>
    <radialGradient id="paper" r="0.7">
      <stop offset="0" stop-color="#fff6d6"/>
      <stop offset="1" stop-color="#ffa85c"/>
    </radialGradient>
    <linearGradient id="wall" x2="0" y2="1">
      <stop offset="0" stop-color={paint.wall_top}/>
      <stop offset="1" stop-color={paint.wall_foot}/>
    </linearGradient>
    <linearGradient id="sky" x2="0" y2="1">
      <stop offset="0" stop-color="#0f1438"/>
      <stop offset="1" stop-color="#34407e"/>
    </linearGradient>
  </defs>
}

// Stripes, panels and boards are each one wide line with dashes, which is quick to draw.
view Walls(span: F64, paint: Paint) {
  <g transform="translate({-margin} 0)">
    <rect width={span} height={room.floor} fill="url(#wall)"/>
    <path
      d="M 0 580 h {span}"
      stroke="#fff"
      stroke-opacity="0.025"
      stroke-width="1160"
      stroke-dasharray="70 70"
    />
    <rect y="1160" width={span} height="440" fill={paint.paneling}/>
    <path d="M 0 1360 h {span}" stroke={paint.panel} stroke-width="270" stroke-dasharray="300 60"/>
    <path d="M 0 1160 h {span}" stroke={paint.rail} stroke-width="22"/>
    <path d="M 0 1572 h {span}" stroke={paint.trim} stroke-width="56"/>
    <rect y={room.floor} width={span} height={margin} fill="#3d2634"/>
    for row in 0..12 {
      <path
        d="M {row * 370 % 900} {1628 + row * 64} h {span}"
        stroke="#4c2f3b"
        stroke-width="56"
        stroke-dasharray="892 8"
      />
    }
    <rect y={-margin} width={span} height={margin} fill={paint.ceiling}/>
    <path d="M 0 8 h {span}" stroke={paint.cornice} stroke-width="36"/>
  </g>
}
