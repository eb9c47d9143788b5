// The words that lie over the diagram.
import ../rules/flags { State }
import ../rules/position { write_distance }
import ../state/editor
import ../state/preview
import ../state/viewport
import ../state/workspace

pub view Legend() {
  <ul class="legend" aria-label="Legend">
    <li><i class="key-one-hop"></i>"Neighbor"</li>
    <li><i class="key-two-hops"></i>"Neighbor's neighbor"</li>
    <li><i class="round key-recoded"></i>"Changed"</li>
    <li><i class="round key-same-code"></i>"Same code"</li>
    <li><i class="round key-colliding"></i>"Collision"</li>
    <li><i class="round key-confusing"></i>"Confusion"</li>
    <li><i class="key-confused"></i>{State.confused.label}</li>
  </ul>
}

pub view Caption() {
  live has_badges = viewport.layout.masts.any(mast => viewport.camera.shows_badges(mast))

  if editor.is_placing {
    <p class="caption" role="status">
      "Click where the new tower stands, or press Enter for the middle. Escape cancels."
    </p>
  } else if preview.code is some(code) {
    <p class="caption">
      if preview.nearest is some(reuse) {
        "Code {code}{workspace.on_layer} is next used "
        <strong>{write_distance(reuse.meters)}</strong>
        " away, on {workspace.name_of(reuse.antenna)}"
      } else {
        "No other antenna{workspace.on_layer} has code {code}"
      }
    </p>
  } else if not @has_badges {
    <p class="caption">"Zoom in on a tower, or click it, to see its codes."</p>
  }
}
