// The page's title, and the buttons that act on the whole plan.
import icons { Icon }
import ../formats/draft { Draft }
import ../state/workspace
import ./data_dialog { DataDialog }

pub view TopBar() {
  // The title and the first contents of the dialog, while it's open.
  var opened: (Text, Draft)? = none

  <header class="top-bar">
    <Icon name={icons.radio_tower} class="logo"/>
    <hgroup>
      <h1>"Cell Identity Code Planner"</h1>
      <p>
        "{workspace.network.antennas.size.with_noun("antenna", "antennas")} · "
        {workspace.network.link_count().with_noun("link", "links")}
      </p>
    </hgroup>
    <button class="ghost icon" aria-label="Undo" data-tip="Undo" disabled={not workspace.can_undo} on.click={workspace.undo()}>
      <Icon name={icons.undo_2}/>
    </button>
    <button class="ghost icon" aria-label="Redo" data-tip="Redo" disabled={not workspace.can_redo} on.click={workspace.redo()}>
      <Icon name={icons.redo_2}/>
    </button>
    <button on.click={@opened = ("Edit the data", Draft.of(workspace.plan))}>
      <Icon name={icons.pencil}/>
      "Edit data"
    </button>
    <button on.click={@opened = ("Paste a network", Draft {})}>
      <Icon name={icons.clipboard_paste}/>
      "Paste network"
    </button>
  </header>
  if @opened is some((title, start)) {
    <DataDialog title={title} start={start} on.close={@opened = none}/>
  }
}
