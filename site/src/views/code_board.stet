// Every code in the pool at a glance, shaded as the diagram is.
import ../rules/network { AntennaId }
import ../rules/standings { Standing }
import ../state/preview
import ../state/workspace

// The squares aren't tab stops, since there may be a thousand, and any of them can be typed.
pub view CodeBoard(antenna: AntennaId) {
  live board = standings.standings(workspace.plan, antenna)

  <div
    class="board"
    role="group"
    aria-label="Every code in the pool{workspace.on_layer}"
    on.pointerleave={preview.point_at(none)}
  >
    for code, standing in @board {
      <button
        class="plain is-{standing.name}"
        tabindex="-1"
        aria-label="Code {code}: {standing.label}"
        aria-pressed={workspace.plan.codes[antenna] == code}
        disabled={standing == :reserved}
        on.pointerenter={preview.point_at(code)}
        on.click={workspace.assign(antenna, code)}
      >
        "{code}"
      </button>
    }
  </div>
  <ul class="tally">
    for standing in Standing.all {
      <li>
        <i class="is-{standing.name}"></i>
        "{standing.label} {@board.count((_, other) => other == standing)}"
      </li>
    }
  </ul>
}
