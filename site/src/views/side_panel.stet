// Where things are edited. It isn't modal, so that the figures stay in sight as they change.
import ./cluster_form { ClusterForm }

pub view SidePanel() {
  <aside class="side-panel screen-only" aria-label="Settings"><ClusterForm/></aside>
}
