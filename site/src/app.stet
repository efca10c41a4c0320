import widgets/dialog
import widgets/shortcuts { Command }
import widgets/toasts
import widgets/tooltips
import ./selection
import ./state
import ./typing
import ./views/day_chart { DayChart }
import ./views/flow_map { FlowMap }
import ./views/line_items { LineItems }
import ./views/proposal_card { ProposalCard }
import ./views/sheet_menu { OpenDialog }
import ./views/side_panel { SidePanel }
import ./views/team_bill { TeamBill }
import ./views/top_bar { TopBar }
import ./views/verdict { Verdict }
import ./views/year_plan { YearPlan }

type Shortcut = undo | redo | close_editor

const commands = [
  Command { id: Shortcut.undo, label: "Undo", keys: typing.undo_keys },
  Command { id: Shortcut.redo, label: "Redo", keys: typing.redo_keys },
  Command { id: Shortcut.close_editor, label: "Close the editor", keys: "escape" },
]

fn run(shortcut: Shortcut) {
  match shortcut {
    :undo => state.undo()
    :redo => state.redo()
    :close_editor => selection.close()
  }
}

view Page() {
  var listener = shortcuts.Listener()

  <div
    class="page"
    on.keydown={if @listener.press(typing.as_shortcut(event), commands) is some(id) { run(id) }}
    on.mousedown={await typing.leave_field_at_release(event)}
  >
    <TopBar/>
    <main>
      if state.is_save_unreadable {
        <p class="alert warning" role="alert">
          "The sheet saved in this browser couldn't be read, so this is the example."
        </p>
      }
      <div class="answers"><Verdict/><ProposalCard/></div>
      <FlowMap/>
      <DayChart/>
      <TeamBill/>
      <LineItems/>
      <YearPlan/>
    </main>
    <SidePanel/>
    <OpenDialog/>
    <dialog.ConfirmDialog/>
    <toasts.ToastList/>
    <tooltips.Tooltips/>
  </div>
}
