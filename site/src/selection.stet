// The flow that's being edited, and the commands that add, change and remove flows.
import widgets/toasts
import ./rules/flow { Feed, Filter, Flow, Kind, Reader }
import ./rules/profile { Profile, shape_of }
import ./state

var selected_id: Int? = none

// This is none once the flow has gone, as after Undo or a change in another tab.
pub live position = state.sheet.flows.find_where(flow => flow.id == @selected_id)

pub fn select(id: Int) {
  @selected_id = id
  Window.focus("editor")
}

pub fn close() {
  if @selected_id is some(id) { Window.focus("flow-{id}") }
  @selected_id = none
}

pub fn update(flow: Flow) { state.change(sheet => sheet.put(flow)) }

pub fn add_feed(is_proposed: Bool = false) {
  profile = Profile { peak: 10_000_000, shape: shape_of(:working_day) }
  add("New feed", 0, :feed(Feed { message_bytes: 500, profile }), is_proposed)
}

pub fn add_filter(source: Flow) {
  add("New filter", source.team, :filter(Filter { source: source.id, percent_kept: 10 }))
}

pub fn add_reader(source: Flow) {
  add("New reader", source.team, :reader(Reader { source: source.id }))
}

fn add(name: Str, team: Size, kind: Kind, is_proposed: Bool = false) {
  flow = Flow { id: state.sheet.unused_id(), name: unused_name(name), team, kind, is_proposed }
  if not state.change(sheet => sheet.put(flow)) { return }
  @selected_id = flow.id
  Window.focus("flow-name")
}

fn unused_name(base: Str) -> Text {
  var name: Text = base, number = 1
  while state.sheet.flows.any(flow => flow.name == name) {
    number += 1
    name = "{base} {number}"
  }

  name
}

pub fn remove(flow: Flow) {
  dependents = state.sheet.dependents(flow.id).size
  others = if dependents == 0 { "" } else { " and {dependents} more that depended on it" }
  toasts.show("Removed “{flow.name}”{others}. You can undo that.")
  state.change(sheet => sheet = sheet.without([flow.id]))
  @selected_id = none
}
