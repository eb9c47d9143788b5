// The diagram's layout, and how it's panned and zoomed.
import extra/gestures { Motion, Placement }
import ../diagram/camera { Camera, closest_scale, fitted }
import ../diagram/layout { Layout }
import ./workspace

var width = 800.0
var height = 600.0

// This is none while the whole network is shown, so that it goes on fitting if the window changes.
var moved_to: Placement? = none

pub live layout = Layout(workspace.network)

live whole = fitted(@layout, @width, @height)
live most_scale = max(closest_scale(@layout), @whole.scale)

pub live camera = Camera { place: @moved_to else @whole, width: @width, height: @height }
pub live can_zoom_in = @camera.place.scale < @most_scale
pub live can_zoom_out = @moved_to is not none

// A diagram that's hidden has no size, and keeps its last.
pub fn resize(new_width: F64, new_height: F64) {
  if new_width >= 1.0 and new_height >= 1.0 { (@width, @height) = (new_width, new_height) }
}

pub fn follow(motion: Motion) {
  var place = @camera.place
  place.follow(motion, min_scale: @whole.scale, max_scale: @most_scale)
  is_all_the_way_out = motion.scale < 1.0 and place.scale <= @whole.scale
  @moved_to = if is_all_the_way_out { none } else { place }
}

pub fn zoom(factor: F64) {
  if factor == 0.0 {
    @moved_to = none
  } else {
    follow(Motion { x: @width / 2.0, y: @height / 2.0, scale: factor })
  }
}

pub fn reveal_selection() {
  antenna = workspace.selected else return
  if @camera.reveal(@layout.mast_of(antenna)) is some(place) { @moved_to = place }
}
