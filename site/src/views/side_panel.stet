// Where things are edited. It isn't modal, so that the figures stay in sight as they change.
import ../selection
import ../state
import ./cluster_form { ClusterForm }
import ./flow_editor { FlowEditor }

pub view SidePanel() {
  if selection.position is some(at) {
    flow = state.sheet.flows[at]
    <aside class="side-panel editing screen-only" aria-label="Editor" key={flow.id}>
      <FlowEditor flow={flow} at={at}/>
    </aside>
  } else {
    <aside class="side-panel screen-only" aria-label="Settings"><ClusterForm/></aside>
  }
}
