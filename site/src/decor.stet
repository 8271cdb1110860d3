// What's on the walls and the floor, behind the route. It's all dimmer than the hooks, since a loop
// can't catch it.
import ./paints { Paint }
import ./room { Ornament }

pub view Decor(ornament: Ornament, paint: Paint) {
  (x, y) = (ornament.at.x, ornament.at.y)

  match ornament.decoration {
    :door => <Door x={x} paint={paint}/>
    :books => <Bookshelf x={x} y={y}/>
    :sunset_poster(tilt) => <Poster x={x} y={y} tilt={tilt}><Sunset/></Poster>
    :record_poster(tilt) => <Poster x={x} y={y} tilt={tilt}><Record/></Poster>
    :night_window => <NightWindow x={x} y={y} paint={paint}/>
    :fairy_lights => <FairyLights x={x} y={y}/>
    :guitar => <Guitar x={x}/>
    :beanbag => <Beanbag x={x}/>
    :skateboard => <Skateboard x={x}/>
  }
}

view Door(x: F64, paint: Paint) {
  <g transform="translate({x} {room.floor})">
    <path d="M 0 0 V -1400 H 640 V 0 Z" fill={paint.door} stroke={paint.trim} stroke-width="36"/>
    <path
      d="M 90 -100 v -470 h 460 v 470 Z M 90 -700 v -600 h 460 v 600 Z"
      fill={paint.door_panel}
    />
    <circle cx="580" cy="-636" r="20" fill="#8a6a4a"/>
    <path d="M 20 4 H 620" stroke="#ffd98a" stroke-width="10"/>
  </g>
}

view Bookshelf(x: F64, y: F64) {
  <g transform="translate({x} {y})" opacity="0.4">
    for book in 0..11 {
      height = 100 + book * 37 % 50
      <rect
        x={24 + book * 36}
        y={-height}
        width="32"
        height={height}
        rx="4"
        fill="hsl({book * 67 + 200} 32% 46%)"
      />
    }
    <path d="M 0 10 H 460 M 60 10 v 60 M 400 10 v 60" stroke="#7a4c3c" stroke-width="20"/>
  </g>
}

view Poster(x: F64, y: F64, tilt: F64, children: view()) {
  <g transform="translate({x} {y}) rotate({tilt})" opacity="0.55">
    <rect width="250" height="330" fill="#1a1436" stroke="#8c82b5" stroke-width="8"/>
    children()
    <path d="M 40 268 H 210 M 74 298 H 176" stroke="#8c82b5" stroke-width="13"/>
  </g>
}

view Sunset() {
  <circle cx="125" cy="130" r="82" fill="#d1607a"/>
  <path
    d="M 30 140 H 220 M 30 164 H 220 M 30 186 H 220 M 30 204 H 220"
    stroke="#1a1436"
    stroke-width="9"
  />
}

view Record() {
  <circle cx="125" cy="130" r="92" fill="#3f8f9e"/>
  <circle cx="125" cy="130" r="64" fill="none" stroke="#1a1436" stroke-width="5"/>
  <circle cx="125" cy="130" r="20" fill="#1a1436" stroke="#e8915c" stroke-width="24"/>
}

view NightWindow(x: F64, y: F64, paint: Paint) {
  <g transform="translate({x} {y})">
    <rect width="1200" height="800" fill="url(#sky)"/>
    for star in 0..34 {
      <circle
        cx={star * 277 % 1170 + 15}
        cy={star * star * 53 % 470 + 20}
        r={2 + star % 3}
        fill="#d8cff0"
      />
    }
    <path d="M 720 90 a 74 74 0 1 0 84 100 a 62 62 0 0 1 -84 -100" fill="#e9e2ff"/>
    for tower in 0..10 {
      top = 540 + tower * tower * 47 % 170
      <rect x={tower * 120} y={top} width="112" height={800 - top} fill="#171a40"/>
      <path
        d="M {tower * 120 + 32} {top + 24} V 790 M {tower * 120 + 78} {top + 58} V 790"
        stroke="#b98c56"
        stroke-width="13"
        stroke-dasharray="16 {18 + tower % 3 * 34}"
      />
    }
    <path
      d="M 0 0 H 1200 V 800 H 0 Z M 600 0 V 800 M 0 400 H 1200 M -50 812 H 1250"
      fill="none"
      stroke={paint.frame}
      stroke-width="24"
    />
    <path
      d="M -90 -50 H 150 Q 130 400 10 560 L 50 880 H -90 Z M 1290 -50 H 1050 Q 1070 400 1190 560 L 1150 880 H 1290 Z"
      fill={paint.curtain}
    />
    <path d="M -130 -50 H 1330" stroke="#6b5040" stroke-width="16" stroke-linecap="round"/>
  </g>
}

view FairyLights(x: F64, y: F64) {
  for swag in 0..4 {
    <g transform="translate({x + F64(swag) * 490.0} {y})">
      <path d="M 0 0 Q 245 170 490 0" fill="none" stroke="#151029" stroke-width="4"/>
      for bulb in 1..6 {
        <circle
          cx={bulb * 490 / 6}
          cy={10 + 340 * bulb * (6 - bulb) / 36}
          r="15"
          fill="hsl({bulb * 70 + swag * 30} 90% 76%)"
          stroke="#fff"
          stroke-opacity="0.12"
          stroke-width="22"
        />
      }
    </g>
  }
}

view Guitar(x: F64) {
  <g transform="translate({x} {room.floor}) rotate(9)" opacity="0.75">
    <circle cy="-120" r="122" fill="#a85c3c"/>
    <circle cy="-270" r="92" fill="#a85c3c"/>
    <path d="M 0 -250 V -600 M -44 -90 H 44" stroke="#3d2634" stroke-width="30"/>
    <path d="M 0 -590 V -680" stroke="#7a4c3c" stroke-width="46"/>
    <circle cy="-230" r="38" fill="#1a1436"/>
    <path d="M -8 -90 V -640 M 0 -90 V -660 M 8 -90 V -640" stroke="#b9aedb" stroke-width="2"/>
  </g>
}

view Beanbag(x: F64) {
  <g transform="translate({x} {room.floor})">
    <path d="M -230 0 Q -310 -130 -150 -200 Q -20 -150 90 -290 Q 300 -220 250 0 Z" fill="#2f6478"/>
    <path d="M -150 -190 Q -40 -60 100 -200" fill="none" stroke="#244c62" stroke-width="12"/>
  </g>
}

view Skateboard(x: F64) {
  <g transform="translate({x} {room.floor})">
    <path
      d="M -30 -84 L 20 -58 H 380 L 430 -84"
      fill="none"
      stroke="#b8437c"
      stroke-width="18"
      stroke-linecap="round"
    />
    <path
      d="M 80 -24 h .1 M 320 -24 h .1"
      stroke="#c9964f"
      stroke-width="48"
      stroke-linecap="round"
    />
  </g>
}
