import icons { Icon }
import widgets/toasts
import widgets/tooltips
import ./state/workspace
import ./views/diagram { Diagram }
import ./views/side_panel { SidePanel }

view Page() {
  <div class="planner">
    <header class="top-bar">
      <Icon name={icons.radio_tower} class="logo"/>
      <hgroup>
        <h1>"Cell Identity Code Planner"</h1>
        <p>
          "{workspace.network.antennas.size.with_noun("antenna", "antennas")} · "
          {workspace.network.link_count().with_noun("link", "links")}
        </p>
      </hgroup>
    </header>
    <main>
      <Diagram/>
      <SidePanel/>
    </main>
    <toasts.ToastList/>
    <tooltips.Tooltips/>
  </div>
}
