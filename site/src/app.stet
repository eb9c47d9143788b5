import icons { Icon }
import widgets/toasts
import ./state/workspace
import ./views/antenna_panel { AntennaPanel }
import ./views/diagram { Diagram }

view Page() {
  <div class="planner">
    <header class="top-bar">
      <Icon name={icons.radio_tower} class="logo"/>
      <hgroup>
        <h1>"Cell Identity Code Planner"</h1>
        <p>
          "{workspace.network.antennas.size.with_noun("antenna", "antennas")} · "
          {workspace.network.link_count().with_noun("link", "links")}
        </p>
      </hgroup>
    </header>
    <main>
      <Diagram/>
      <aside><div class="panel"><AntennaPanel/></div></aside>
    </main>
    <toasts.ToastList/>
  </div>
}
