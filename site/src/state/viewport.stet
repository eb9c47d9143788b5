// The diagram's layout, and how it's panned and zoomed.
import extra/gestures { Motion, Placement }
import ../diagram/camera { Camera, closest_scale, fitted }
import ../diagram/layout { Layout }
import ../diagram/projection { Projection }
import ../diagram/scene { Scene }
import ../rules/network { AntennaId }
import ../rules/towers { TowerKey }
import ./workspace

var width = 800.0
var height = 600.0

// Where the diagram was last moved to, and the projection that it had then.
var last_move: (Placement, Projection)? = none

// The key of the tower that was selected when the whole network was last asked for, which leaves
// room round it. This doesn't follow the selection, or a click or a switch would move the view.
var framed_tower: TowerKey? = none

pub live layout = Layout(workspace.network)

// This is none while the whole network is shown, so that it goes on fitting if the window changes.
// A move means nothing once a network from somewhere else has been loaded.
live moved_to: Placement? = if @last_move is some((place, projection))
    and projection == @layout.projection {
  place
} else {
  none
}

live framed_masts = @layout.masts.filter(
  mast => mast.antennas.any(id => @framed_tower == workspace.network.towers[id])
)

live whole = fitted(@layout, @width, @height, @framed_masts)
live most_scale = max(closest_scale(@layout), @whole.scale)

pub live camera = Camera {
  place: @moved_to else @whole,
  width: @width,
  height: @height,
  layer: workspace.shown_layer,
}

pub live can_zoom_in = @camera.place.scale < @most_scale
pub live can_zoom_out = @moved_to is not none

live own_antennas: List<AntennaId> = if workspace.selected is some(id) {
  workspace.network.tower_of(id).filter(other => workspace.is_shown(other))
} else {
  []
}

live own_name: Text = if workspace.selected is some(id) {
  workspace.network.tower_names[id]
} else {
  ""
}

pub live scene = Scene(@camera, @layout, @own_antennas, @own_name)

// A diagram that's hidden has no size, and keeps its last.
pub fn resize(new_width: F64, new_height: F64) {
  if new_width >= 1.0 and new_height >= 1.0 { (@width, @height) = (new_width, new_height) }
}

fn move_to(place: Placement) { @last_move = (place, @layout.projection) }

pub fn show_all() {
  @last_move = none
  @framed_tower = workspace.selected.map(id => workspace.network.towers[id])
}

pub fn follow(motion: Motion) {
  var place = copy @camera.place
  place.follow(motion, min_scale: @whole.scale, max_scale: @most_scale)
  is_all_the_way_out = motion.scale < 1.0 and place.scale <= @whole.scale
  if is_all_the_way_out { show_all() } else { move_to(place) }
}

pub fn zoom(factor: F64) {
  follow(Motion { x: @width / 2.0, y: @height / 2.0, scale: factor })
}

pub fn reveal_selection() {
  antenna = workspace.selected else return
  if @camera.reveal(@layout.mast_of(antenna), @layout.spacing) is some(place) { move_to(place) }
}
