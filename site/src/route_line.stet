// The whole route as a thin line, which shows how far is left.
import ./room { Room }

// How far across the room `x` is, from the first pencil to the tape player's door. A swing can go
// past either end.
fn across(bedroom: Room, x: F64) -> F64 {
  start = bedroom.hooks[0].at.x
  (100.0 * (x - start) / (bedroom.player_door().x - start)).clamp(0.0, 100.0)
}

pub view RouteLine(bedroom: Room, x: F64) {
  live so_far = across(bedroom, x).to_fixed(1)

  <svg id="route" role="img" aria-label="The route, {across(bedroom, x).to_fixed(0)}% crossed">
    <line class="ahead" x2="100%" y1="50%" y2="50%"/>
    <line class="behind" x2="{@so_far}%" y1="50%" y2="50%"/>
    for i, pencil in bedroom.hooks.filter(hook => hook.fixture == :pencil) key i {
      <svg class="pencil" x="{across(bedroom, pencil.at.x).to_fixed(1)}%" y="50%">
        <path d="M -2 -8 h 4 v 12 l -2 4 l -2 -4 Z" fill="#ffc233"/>
        <path d="M -2 -8 h 4 v 2.5 h -4 Z" fill="#ff8fa3"/>
      </svg>
    }
    <svg class="player" x="100%" y="50%">
      <path d="M -6 -3 v -3.5 h 12 v 3.5" fill="none" stroke="#c9c4de" stroke-width="1.5"/>
      <rect x="-10" y="-4" width="20" height="11" rx="2" fill="#c9c4de"/>
      <path d="M -5 1.5 h .1 M 5 1.5 h .1" stroke="#2a2140" stroke-width="6"/>
    </svg>
    <svg class="here" x="{@so_far}%" y="50%">
      <rect x="-8" y="-5" width="16" height="10" rx="2" fill="#fdf0d5" stroke="#120e26"/>
      <path d="M -7.5 0 h 15" stroke="#ff6b57" stroke-width="3" stroke-linecap="butt"/>
      <path d="M -3 0 h .1 M 3 0 h .1" stroke="#120e26" stroke-width="3.5"/>
    </svg>
  </svg>
}
