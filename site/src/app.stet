import widgets/dialog
import widgets/shortcuts { Command }
import widgets/toasts
import widgets/tooltips
import ./state/editor
import ./state/workspace
import ./views/data_dialog { DataDialog }
import ./views/diagram { Diagram }
import ./views/layer_switch { LayerSwitch }
import ./views/side_panel { SidePanel }
import ./views/top_bar { TopBar }

type Shortcut = undo | redo | stop_placing

const history_commands: List<Command<Shortcut>> = [
  Command { id: Shortcut.undo, label: "Undo", keys: "mod+z" },
  Command { id: Shortcut.redo, label: "Redo", keys: "mod+shift+z" },
]

const placing_commands: List<Command<Shortcut>> = [
  Command { id: Shortcut.stop_placing, label: "Stop adding a tower", keys: "escape" },
]

// The browser doesn't act on a listed key, and it needs Escape to close what pops up.
live commands = if editor.is_placing {
  history_commands + placing_commands
} else {
  history_commands
}

fn run(shortcut: Shortcut) {
  match shortcut {
    :undo => workspace.undo()
    :redo => workspace.redo()
    :stop_placing => editor.set_placing(false)
  }
}

task report_unreadable_save {
  run while workspace.was_save_unreadable
  restart on workspace.is_untouched_example

  outcome = if workspace.is_untouched_example {
    "this is the example"
  } else {
    "this tab has kept its own plan"
  }

  // A toast with a button goes when its task stops, so it can't outlast what it says.
  _ = await toasts.show_with_button(
    "The saved plan couldn't be read, so {outcome}.",
    "OK",
    kind: :error,
    duration: 0s,
  )
}

view Page() {
  var listener = shortcuts.Listener()

  <div
    class="planner"
    on.keydown={if @listener.press(event, @commands) is some(shortcut) { run(shortcut) }}
  >
    <TopBar/>
    <main>
      <div class="stage">
        if workspace.has_layers { <LayerSwitch/> }
        <Diagram/>
      </div>
      <SidePanel/>
    </main>
    if editor.opened is some(form) {
      <DataDialog title={form.title} start={form.start} on.close={editor.close()}/>
    }
    <dialog.ConfirmDialog/>
    <toasts.ToastList/>
    <tooltips.Tooltips/>
  </div>
}
