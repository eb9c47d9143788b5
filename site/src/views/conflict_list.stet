// Conflicts in words.
import icons { Icon }
import ../rules/flags { Flag }
import ../state/workspace
import ./parts { AntennaChips }

pub view ConflictPanel() {
  live blank_count = workspace.plan.blanks().size
  live shared = if workspace.has_layers { "both a code and a layer" } else { "a code" }

  if workspace.flags.all.is_empty() {
    <div class="empty">
      <Icon name={icons.circle_check}/>
      <p>"No neighbors share {@shared}, and no antenna has two neighbors that do."</p>
    </div>
  } else {
    <p class="hint">"Pick an antenna in a conflict to give it another code."</p>
    <ConflictCards flags={workspace.flags.all}/>
  }
  if @blank_count > 0 {
    <p class="hint">"{@blank_count.with_noun("antenna has", "antennas have")} no code yet."</p>
  }
}

pub view ConflictCards(flags: [Flag]) {
  <ul class="conflicts" tabindex="-1">
    for flag in flags row_height 96 {
      on_layer = workspace.words_for(flag.layer(workspace.network))
      <li class="conflict" class.collision={flag.conflict is :collision(_, _, _)}>
        <p>
          match flag.conflict {
            :collision(_, _, code) => {
              <strong>"Collision{on_layer}. "</strong>
              "These neighbors both have {code}."
            }
            :confusion(via, code, _) => {
              <strong>"Confusion{on_layer}. "</strong>
              "{workspace.name_of(via)} can't tell where to hand a call, since these neighbors of it share {code}."
            }
          }
        </p>
        <AntennaChips antennas={flag.sharers}/>
      </li>
    }
  </ul>
}
