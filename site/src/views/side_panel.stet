// Where things are edited. It isn't modal, so that the figures stay in sight as they change.
import widgets/tabs
import ../selection
import ../state
import ./cluster_form { ClusterForm }
import ./flow_editor { FlowEditor }
import ./teams_form { TeamsForm }

table Settings | label: Str {
  servers      | "Servers"
  teams        | "Teams"
}

pub view SidePanel() {
  var shown = Settings.servers

  if selection.position is some(at) {
    flow = state.sheet.flows[at]
    <aside class="side-panel editing screen-only" aria-label="Editor" key={flow.id}>
      <FlowEditor flow={flow} at={at}/>
    </aside>
  } else {
    <aside id="server-settings" class="side-panel screen-only" aria-label="Settings">
      <tabs.Tabs
        id="settings"
        aria-label="Settings"
        items={Settings.all}
        selected={@shown}
        on.select={@shown = value}
      >
        view label(settings) { {settings.label} }
      </tabs.Tabs>
      <tabs.Panel id="settings">
        match @shown {
          :servers => <ClusterForm/>
          :teams => <TeamsForm/>
        }
      </tabs.Panel>
    </aside>
  }
}
