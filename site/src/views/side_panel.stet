// The tabs beside the diagram.
import widgets/tabs
import ../state/workspace { Pane }
import ./antenna_panel { AntennaPanel }
import ./change_panel { ChangePanel }
import ./conflict_list { ConflictPanel }
import ./directory { Directory }

pub view SidePanel() {
  live conflict_count = workspace.flags.all.size

  <aside>
    <tabs.Tabs
      id="panes"
      aria-label="Panels"
      items={Pane.all}
      selected={workspace.pane}
      on.select={workspace.show(value)}
    >
      view label(pane) {
        match pane {
          :antenna => "Assign"
          :directory => "Find"
          :conflicts => {
            "Conflicts "
            <span class="badge" class.danger={@conflict_count > 0}>"{@conflict_count}"</span>
          }
          :changes => {
            "Export "
            <span class="badge" class.primary={not workspace.changes.is_empty()}>
              "{workspace.changes.size}"
            </span>
          }
        }
      }
    </tabs.Tabs>
    <tabs.Panel id="panes" class="panel" key={workspace.pane.name}>
      match workspace.pane {
        :antenna => <AntennaPanel/>
        :conflicts => <ConflictPanel/>
        :changes => <ChangePanel/>
        :directory => <Directory/>
      }
    </tabs.Panel>
  </aside>
}
