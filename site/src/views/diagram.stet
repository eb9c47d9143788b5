// The diagram: its frame, its gestures and its legend.
import browser
import extra/gestures
import extra/zoomable/buttons
import ../diagram/geometry { Point }
import ../state/editor
import ../state/viewport
import ../state/workspace
import ./ground { Ground }
import ./legend { Caption, Legend }
import ./lines { ConflictLines, LinkLines, ReuseRing }
import ./masts { Masts, SelectedTower }

// The zoom buttons send a factor to zoom by, or this for "Show all".
const all_the_way_out = 0.0

pub view Diagram() {
  var pointers = gestures.Pointers.new()
  var is_measured = false

  fn measure(element: HTMLElement) {
    ResizeObserver(_ => {
      box = element.get_bounding_client_rect()
      viewport.resize(box.width, box.height)
      @is_measured = true
    }).observe(element)
  }

  task follow_selection {
    run while @is_measured
    restart on workspace.selection_count

    viewport.reveal_selection()
  }

  fn tap(event: PointerEvent) {
    pixel = Point { x: event.x, y: event.y }
    if editor.is_placing {
      place_tower(pixel)
    } else {
      workspace.select(viewport.scene.antenna_at(viewport.layout, pixel))
    }
  }

  fn place_tower(pixel: Point) {
    editor.add_tower(viewport.layout.projection.position_of(viewport.camera.under(pixel)))
  }

  fn press_key(event: KeyEvent) {
    if event.key == "Enter" and editor.is_placing {
      event.prevent_default()
      return place_tower(Point { x: viewport.camera.width / 2.0, y: viewport.camera.height / 2.0 })
    }

    motion = gestures.key(event, viewport.camera.width, viewport.camera.height) else return
    event.prevent_default()
    viewport.follow(motion)
  }

  <div class="diagram" on.mount={measure(element)}>
    <div
      id="diagram"
      class.placing={editor.is_placing}
      role="img"
      tabindex="0"
      aria-label="Diagram of the antennas. The arrow keys pan, and + and - zoom."
      on.pointerdown={if event.button == 0 { @pointers.press(event) }}
      on.pointermove={if @pointers.move(event) is some(motion) { viewport.follow(motion) }}
      on.pointerup={if @pointers.lift(event) { tap(event) }}
      on.pointercancel={@pointers.cancel(event)}
      on.wheel.prevent={viewport.follow(gestures.wheel(event, always_zooms: true))}
      on.keydown={press_key(event)}
    >
      <svg>
        <Ground/>
        <ReuseRing/>
        <LinkLines/>
        <ConflictLines/>
        <Masts/>
      </svg>
      // This lies over the caption, the legend and the buttons.
      <svg class="on-top"><SelectedTower/></svg>
    </div>
    <Caption/>
    <Legend/>
    <buttons.Buttons
      can_zoom_in={viewport.can_zoom_in}
      can_zoom_out={viewport.can_zoom_out}
      on.zoom={if value == all_the_way_out { viewport.show_all() } else { viewport.zoom(value) }}
    />
  </div>
}
