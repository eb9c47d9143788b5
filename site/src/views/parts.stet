// Small pieces that several panels draw.
import ../rules/network { AntennaId }
import ../rules/pool { Code }
import ../state/workspace

pub view CodeTag(code: Code?) {
  <span class="code-tag" class.blank={code is none}>
    if code is some(number) { "{number}" } else { "?" }
  </span>
}

pub view AntennaChips(antennas: [AntennaId]) {
  <div class="chips">
    for antenna in antennas { <AntennaButton antenna={antenna}/> }
  </div>
}

// An antenna's name and code, which selects it.
view AntennaButton(antenna: AntennaId) {
  <button
    type="button"
    class="antenna-button plain"
    aria-label="Select {workspace.name_of(antenna)}"
    aria-pressed={workspace.selected == antenna}
    on.click={workspace.select(antenna)}
  >
    <CodeTag code={workspace.plan.codes[antenna]}/>
    <span class="name">{workspace.name_of(antenna)}</span>
  </button>
}
