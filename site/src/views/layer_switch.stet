// The buttons that choose which frequency layer the diagram shows.
import ../rules/network { LayerKey }
import ../state/workspace

fn count_conflicts() -> Map<LayerKey, Int> {
  var counts = Map<LayerKey, Int>()
  for flag in workspace.flags.all { counts.get_or_insert(flag.layer(workspace.network), 0) += 1 }
  counts
}

pub view LayerSwitch() {
  live counts = count_conflicts()

  <div class="layer-switch">
    <span class="muted">"Layer"</span>
    <div class="segmented" role="group" aria-label="Layer">
      for layer, name in workspace.layer_names {
        count = @counts.get(layer) else 0
        <button
          aria-pressed={layer == workspace.shown_layer}
          aria-label="{name}, {count.with_noun("conflict", "conflicts")}"
          on.click={workspace.show_layer(layer)}
        >
          "{name} "
          <span class="badge" class.danger={count > 0}>"{count}"</span>
        </button>
      }
    </div>
  </div>
}
