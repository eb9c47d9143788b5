// The towers on the diagram. Each antenna is a badge that points its way and shows its code.
import ../diagram/geometry { Point }
import ../diagram/sign { Sign, badge_radius }
import ../rules/network { AntennaId }
import ../state/preview
import ../state/viewport
import ../state/workspace

// The names come first, so that a long one goes under the badges beside it.
pub view Masts() {
  for sign in viewport.scene.others { <TowerName sign={sign}/> }
  for sign in viewport.scene.others { <MastSign sign={sign}/> }
}

pub view SelectedTower() {
  <g class="selected-tower">
    for sign in viewport.scene.selected {
      <MastSign sign={sign}/>
      <TowerName sign={sign}/>
    }
  </g>
}

view MastSign(sign: Sign) {
  <g class="mast" transform="translate({sign.at.written()})">
    for badge in sign.badges { <Badge antenna={badge.antenna} at={badge.offset}/> }
    <circle class="pole" r="3.5"/>
  </g>
}

view TowerName(sign: Sign) {
  <text class="tower-name" x={sign.at.x} y={sign.baseline()}>{sign.name}</text>
}

view Badge(antenna: AntennaId, at: Point) {
  live code = workspace.plan.codes[antenna]

  <g
    class="antenna"
    class.blank={@code is none}
    class.changed={@code != workspace.network.antennas[antenna].code}
    class.colliding={workspace.flags.status_of(antenna) == :collision}
    class.confusing={workspace.flags.status_of(antenna) == :confusion}
    class.same-code={@code is not none and @code == preview.code and workspace.selected != antenna}
    class.selected={workspace.selected == antenna}
    data-antenna={workspace.name_of(antenna)}
  >
    <title>{workspace.name_of(antenna)}</title>
    <line x2={at.x} y2={at.y}/>
    <circle cx={at.x} cy={at.y} r={badge_radius}/>
    <text x={at.x} y={at.y} class.long={(@code else 0) >= 100}>
      if @code is some(code) { "{code}" } else { "?" }
    </text>
    if workspace.flags.is_confused(antenna) {
      <path
        class="confused"
        data-antenna={workspace.name_of(antenna)}
        transform="translate({at.x + badge_radius - 1.0} {at.y - badge_radius + 1.0})"
        d="M0 -7L7 5H-7ZM0 -2.5V0.5M0 2.8h0"
      />
    }
  </g>
}
