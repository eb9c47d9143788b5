// The diagram's background, shaded by how many hops each antenna is from the selected one.
import ../diagram/geometry { outline }
import ../state/viewport
import ../state/workspace

// Each part is one path in meters, so a pan or a zoom changes only the transform.
pub view Ground() {
  live patches = viewport.layout.patches
    .filter(patch => viewport.layout.masts[patch.mast].layer == workspace.shown_layer)
    .map(patch => outline(patch.corners))
    .join("")

  // Every tower has a dot, even if it has nothing on the shown layer.
  live dots = viewport.layout.masts.map(mast => "M{mast.at.written()}h0").join("")
  live place = viewport.camera.place

  <g class="ground" transform="translate({@place.x} {@place.y}) scale({@place.scale})">
    <path class="patches" d={@patches}/>
    for antenna in workspace.nearby {
      if not workspace.is_shown(antenna) { continue }
      <path
        class={if workspace.neighbors.has(antenna) { "one-hop" } else { "two-hops" }}
        data-antenna={workspace.name_of(antenna)}
        d={outline(viewport.layout.patches[antenna].corners)}
      />
    }
    if workspace.selected is some(antenna) {
      <path class="own" d={outline(viewport.layout.patches[antenna].corners)}/>
    }
    <path class="dots" d={@dots}/>
  </g>
}
