// The panel for the selected antenna, where its code is chosen.
import icons { Icon }
import widgets/toasts
import ../rules/network { AntennaId }
import ../rules/pool { parse_code }
import ../rules/sectors
import ../state/workspace
import ./code_board { CodeBoard }
import ./conflict_list { ConflictCards }
import ./parts { AntennaChips }
import ./ranking { Ranking }

pub view AntennaPanel() {
  if workspace.selected is some(antenna) {
    <Tower antenna={antenna}/>
    <Verdict antenna={antenna}/>
    <Ranking key={antenna} antenna={antenna}/>
    <section>
      <CodeBoard antenna={antenna}/>
      <CodeForm key={antenna} antenna={antenna}/>
    </section>
    flags = workspace.flags.all.filter(flag => flag.involves(antenna))
    if not flags.is_empty() { <ConflictCards flags={flags}/> }
    <NeighborList antenna={antenna}/>
  } else {
    <NothingSelected/>
  }
}

view NothingSelected() {
  live blanks = workspace.plan.blanks()

  <div class="empty">
    <Icon name={icons.mouse_pointer_click}/>
    <p>"Pick an antenna on the diagram to see which codes it could take."</p>
  </div>
  if @blanks.first() is some(first) {
    <button on.click={workspace.select(first)}>"Go to an antenna that needs a code"</button>
  }
}

// Fills these antennas, and says which of them didn't match their sectors, or got no code.
fn fill(take blanks: List<AntennaId>) {
  workspace.fill_blanks(blanks)
  mismatched = sectors.mismatched(workspace.network, workspace.plan.codes, blanks)
  if not mismatched.is_empty() {
    toasts.show(
      "Filled with a code that differs from another layer's in the same sector: {names_of(mismatched)}.",
      kind: :warning,
    )
  }

  unfilled = blanks.filter(id => workspace.plan.codes[id] is none)
  if not unfilled.is_empty() {
    toasts.show("No code is free for {names_of(unfilled)}.", kind: :warning)
  }
}

fn names_of(antennas: [AntennaId]) -> Text { antennas.map(id => workspace.name_of(id)).join(", ") }

view Tower(antenna: AntennaId) {
  live siblings = workspace.network.tower_of(antenna)
  live blanks = @siblings.filter(id => workspace.plan.codes[id] is none)

  <section class="tower" tabindex="-1">
    <header>
      <h2>"Tower {workspace.network.tower_names[antenna]}"</h2>
      if not @blanks.is_empty() {
        <button class="primary small" on.click={fill(@blanks)}>
          <Icon name={icons.wand_sparkles}/>
          "Fill {@blanks.size.with_noun("blank", "blanks")}"
        </button>
      }
    </header>
    <ByLayer antennas={@siblings}/>
  </section>
}

view ByLayer(antennas: [AntennaId]) {
  live groups = workspace.network.by_layer(antennas)

  if workspace.has_layers {
    <div class="layer-groups">
      for layer, name in workspace.layer_names {
        group = @groups.get(layer) else continue
        <div class="layer-group" role="group" aria-label="Layer {name}">
          <span class="hint">{name}</span>
          <AntennaChips antennas={group}/>
        </div>
      }
    </div>
  } else {
    <AntennaChips antennas={antennas}/>
  }
}

// This keeps one height, so that the suggestions don't move from under the pointer at a click.
view Verdict(antenna: AntennaId) {
  live conflict_count = workspace.flags.all.count(flag => flag.sharers.has(antenna))

  <p class="verdict" class.layered={workspace.has_layers} role="status">
    if workspace.plan.codes[antenna] is some(code) {
      if @conflict_count > 0 {
        <Icon name={icons.triangle_alert} class="danger"/>
        "Code {code} is part of {@conflict_count.with_noun("conflict", "conflicts")}."
      } else if not workspace.plan.pool.allows(code) {
        <Icon name={icons.triangle_alert} class="warning"/>
        "Code {code} is reserved, or outside the pool."
      } else if workspace.flags.is_confused(antenna) {
        <Icon name={icons.triangle_alert} class="warning"/>
        "Two of its neighbors share a code."
      } else if workspace.has_outside_nearby {
        <Icon name={icons.circle_check} class="success"/>
        "No other known code{workspace.on_layer} within two hops is {code}."
      } else {
        <Icon name={icons.circle_check} class="success"/>
        "No other antenna{workspace.on_layer} within two hops has {code}."
      }
    } else {
      <Icon name={icons.circle_dashed} class="muted"/>
      "This antenna needs a code."
    }
  </p>
}

view NeighborList(antenna: AntennaId) {
  live neighbors = workspace.neighbors.keys().sorted()
  live one_way = @neighbors.filter(other => workspace.network.is_one_way(antenna, other))

  <section class="neighbors">
    <h3>
      "{@neighbors.size.with_noun("neighbor", "neighbors")}, "
      if not workspace.outside_neighbors.is_empty() {
        "{workspace.outside_neighbors.size.with_noun("outside neighbor", "outside neighbors")}, "
      }
      "and {workspace.nearby.size - @neighbors.size} more within two hops"
    </h3>
    <ByLayer antennas={@neighbors}/>
    if not @one_way.is_empty() {
      <p class="hint">
        "Listed in only one direction, and checked in both: "
        "{names_of(@one_way)}."
      </p>
    }
  </section>
}

view CodeForm(antenna: AntennaId) {
  var typed = ""
  var complaint = ""
  live pasted = workspace.network.antennas[antenna].code

  fn submit() {
    range = workspace.plan.pool.range
    code = parse_code(@typed)
    if code is some(number) and workspace.assign(antenna, number) {
      (@typed, @complaint) = ("", "")
    } else if code is some(number) and range.has(number) {
      @complaint = "{number} is reserved."
    } else {
      @complaint = "Enter a whole number from {range.first} to {range.last}."
    }
  }

  <form class="code-form" on.submit={submit()}>
    <input
      aria-label="Another code"
      placeholder="Another code"
      inputmode="numeric"
      autocomplete="off"
      aria-invalid={not @complaint.is_empty()}
      value={edit @typed}
      on.input={@complaint = ""}
    />
    <button>"Assign"</button>
    if workspace.plan.codes[antenna] != @pasted {
      <button type="button" class="ghost" on.click={workspace.revert(antenna)}>
        <Icon name={icons.rotate_ccw}/>
        if @pasted is some(code) { "Back to {code}" } else { "Clear" }
      </button>
    }
    if not @complaint.is_empty() { <p class="danger" role="alert">{@complaint}</p> }
  </form>
}
