// The codes that are free for an antenna, best first.
import ../formats/draft { degrees_caution }
import ../rules/network { AntennaId }
import ../rules/position { write_distance }
import ../rules/suggestions { Suggestion }
import ../state/preview
import ../state/workspace
import ./parts { CodeTag }

const shortlist_size = 5

pub view Ranking(antenna: AntennaId) {
  var shows_all = false
  live offers = workspace.plan.suggest(antenna)
  live farthest = @offers.filter_map(offer => offer.reuse?.meters).max() else 0
  live shown_count = if @shows_all { @offers.size } else { min(@offers.size, shortlist_size) }
  live is_tower_unlinked = workspace.network.is_unlinked(antenna)

  <section>
    <header>
      <h3>"Free codes for {workspace.name_of(antenna)}"</h3>
      if @offers.size > shortlist_size {
        <button class="link" on.click={@shows_all = not @shows_all}>
          if @shows_all { "Show the best {shortlist_size}" } else { "Show all {@offers.size}" }
        </button>
      }
    </header>
    if @is_tower_unlinked and workspace.has_layers {
      // A link from another of the tower's layers may still rule out another tower's codes.
      <p class="alert warning">
        "No list links this tower's antennas{workspace.on_layer} to any other tower, so a code that's used nearby may look free. Check the neighbor lists."
      </p>
    } else if workspace.network.neighbors[antenna].is_empty() {
      <p class="alert warning">
        "No list links this antenna to any other, so nothing rules a code out. Check the neighbor lists."
      </p>
    } else if @is_tower_unlinked {
      <p class="alert warning">
        "No list links this tower to any other, so only its own codes are ruled out. Check the neighbor lists."
      </p>
    }
    if not workspace.outside_neighbors.is_empty() { <UncheckedNeighbors/> }
    if workspace.network.may_be_misread_degrees() { <p class="alert warning">{degrees_caution}</p> }
    if @offers.is_empty() {
      <p class="alert warning">
        "No code is free. Each one is reserved, or in use{workspace.on_layer} within two hops. Widen the pool, or recode a nearby antenna first."
      </p>
    } else {
      <p class="hint">
        "The farther away a code's nearest user{workspace.on_layer} is, the better."
      </p>
      <ol class="ranking">
        for offer in @offers[..@shown_count] {
          <li><Offer antenna={antenna} offer={offer} farthest={@farthest}/></li>
        }
      </ol>
    }
  </section>
}

view UncheckedNeighbors() {
  live names = workspace.outside_neighbors.map(id => workspace.name_of(id))

  <p class="alert warning unchecked">
    if @names.size == 1 {
      "{@names[0]} is an outside neighbor, so its own code couldn't be checked."
    } else {
      "{@names.join(", ")} are outside neighbors, so their own codes couldn't be checked."
    }
  </p>
}

view Offer(antenna: AntennaId, offer: Suggestion, farthest: Int) {
  live is_current = workspace.plan.codes[antenna] == offer.code
  live percent = if offer.reuse is some(reuse) {
    100 * reuse.meters / max(farthest, 1)
  } else {
    100
  }

  <button
    class="offer plain"
    aria-pressed={@is_current}
    on.click={workspace.assign(antenna, offer.code)}
    on.pointerenter={preview.point_at(offer.code)}
    on.pointerleave={preview.point_at(none)}
    on.focus={preview.point_at(offer.code)}
    on.blur={preview.point_at(none)}
  >
    <CodeTag code={offer.code}/>
    if offer.reuse is some(reuse) {
      <span class="user">"also on {workspace.name_of(reuse.antenna)}"</span>
      <strong>{write_distance(reuse.meters)}</strong>
    } else {
      <span class="user">"on no other antenna{workspace.on_layer}"</span>
      <strong>"Unused"</strong>
    }
    <span class="bar" style.width="{@percent}%"></span>
  </button>
}
