// The words that lie over the diagram.
import ../rules/position { write_distance }
import ../state/preview
import ../state/workspace

pub view Legend() {
  <ul class="legend" aria-label="Legend">
    <li><i class="key-one-hop"></i>"Neighbor"</li>
    <li><i class="key-two-hops"></i>"Neighbor's neighbor"</li>
    <li><i class="round key-recoded"></i>"Changed"</li>
    <li><i class="round key-same-code"></i>"Same code"</li>
    <li><i class="round key-colliding"></i>"Collision"</li>
    <li><i class="round key-confusing"></i>"Confusion"</li>
  </ul>
}

pub view PlacingCaption() {
  <p class="caption" role="status">
    "Click where the new tower stands, or press Enter for the middle. Escape cancels."
  </p>
}

pub view ReuseCaption() {
  code = preview.code else return

  <p class="caption">
    if preview.nearest is some(reuse) {
      "Code {code} is next used "
      <strong>{write_distance(reuse.meters)}</strong>
      " away, on {workspace.name_of(reuse.antenna)}"
    } else {
      "No other antenna has code {code}"
    }
  </p>
}
