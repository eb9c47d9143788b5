// The page's title, and the buttons that act on the whole plan.
import icons { Icon }
import ../state/editor
import ../state/workspace

pub view TopBar() {
  <header class="top-bar">
    <Icon name={icons.radio_tower} class="logo"/>
    <hgroup>
      <h1>"Cell Identity Code Planner"</h1>
      <p>
        if workspace.is_example { <span class="badge">"Example"</span> }
        <span>
          "{workspace.network.antennas.size.with_noun("antenna", "antennas")} · "
          if not workspace.network.outside.is_empty() {
            "{workspace.network.outside.size} outside · "
          }
          {workspace.network.link_count().with_noun("link", "links")}
        </span>
      </p>
    </hgroup>
    <button
      class="ghost icon"
      aria-label="Undo"
      data-tip="Undo"
      disabled={not workspace.can_undo}
      on.click={workspace.undo()}
    >
      <Icon name={icons.undo_2}/>
    </button>
    <button
      class="ghost icon"
      aria-label="Redo"
      data-tip="Redo"
      disabled={not workspace.can_redo}
      on.click={workspace.redo()}
    >
      <Icon name={icons.redo_2}/>
    </button>
    <button aria-pressed={editor.is_placing} on.click={editor.set_placing(not editor.is_placing)}>
      <Icon name={icons.map_pin_plus}/>
      <span class="words">"Add tower"</span>
    </button>
    <button on.click={editor.edit_data()}>
      <Icon name={icons.pencil}/>
      <span class="words">"Edit data"</span>
    </button>
    <button on.click={editor.paste_network()}>
      <Icon name={icons.clipboard_paste}/>
      <span class="words">"Paste network"</span>
    </button>
  </header>
}
