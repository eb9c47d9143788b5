// The lines on the diagram, for the selected antenna's links, for conflicts and for reuse.
import ../diagram/geometry { Point }
import ../rules/flags { Flag }
import ../rules/network { AntennaId }
import ../state/preview
import ../state/viewport
import ../state/workspace

// A line bows to one side, so that it clears the masts and other lines between the same towers.
fn curve(from: AntennaId, to: AntennaId, bow: F64) -> Text {
  start = viewport.scene.anchor(viewport.layout, from)
  end = viewport.scene.anchor(viewport.layout, to)
  if not viewport.camera.may_show_line(start, end) { return "" }
  middle = start.toward(end, 0.5)
  bend = Point { x: middle.x + (end.y - start.y) * bow, y: middle.y - (end.x - start.x) * bow }
  "M{start.written()}Q{bend.written()} {end.written()}"
}

pub view LinkLines() {
  if workspace.selected is some(antenna) {
    for neighbor in workspace.neighbors {
      <path
        class="link-line"
        class.one-way={workspace.network.is_one_way(antenna, neighbor)}
        data-antenna={workspace.name_of(neighbor)}
        d={curve(antenna, neighbor, 0.0)}
      />
    }
  }
}

// A line is drawn if either of its ends is on the shown layer.
fn shown_links(flag: Flag) -> List<(AntennaId, AntennaId)> {
  flag.links().filter(((a, b)) => workspace.is_shown(a) or workspace.is_shown(b))
}

// Each kind is one path, since a badly planned network can have thousands. An outside antenna has
// nowhere to draw a line from.
pub view ConflictLines() {
  live collisions = workspace.flags.all
    .filter(flag => flag.conflict is :collision(_, _, _))
    .flat_map(flag => shown_links(flag))
  live confusions = workspace.flags.all
    .filter(
      flag => flag.conflict is :confusion(via, _, _) and not workspace.network.is_outside(via)
    )
    .flat_map(flag => shown_links(flag))

  <path class="confusion-lines" d={@confusions.map(((a, b)) => curve(a, b, 0.12)).join("")}/>
  <path class="collision-lines" d={@collisions.map(((a, b)) => curve(a, b, -0.12)).join("")}/>
}

// A ring round the selected antenna, inside which no other has the previewed code.
pub view ReuseRing() {
  antenna = workspace.selected else return
  reuse = preview.nearest else return
  center = viewport.camera.on_screen(viewport.layout.mast_of(antenna).at)
  edge = viewport.camera.on_screen(viewport.layout.mast_of(reuse.antenna).at)

  <g class="reuse">
    <circle cx={center.x} cy={center.y} r={center.distance_to(edge)}/>
    <path d="M{center.written()}L{edge.written()}"/>
  </g>
}
