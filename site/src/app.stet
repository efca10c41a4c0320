import widgets/dialog
import widgets/shortcuts { Command }
import widgets/toasts
import widgets/tooltips
import ./presses
import ./selection
import ./state
import ./undo_keys
import ./views/day_chart { DayChart }
import ./views/flow_map { FlowMap }
import ./views/line_items { LineItems }
import ./views/proposal_card { ProposalCard }
import ./views/sheet_menu { OpenDialog }
import ./views/side_panel { SidePanel }
import ./views/team_bill { TeamBill }
import ./views/top_bar { TopBar }
import ./views/verdict { Verdict }
import ./views/year_plan { YearPlan }

type Shortcut = undo | redo | close_editor

const commands = [
  Command { id: Shortcut.undo, label: "Undo", keys: undo_keys.undo },
  Command { id: Shortcut.redo, label: "Redo", keys: undo_keys.redo },
  Command { id: Shortcut.close_editor, label: "Close the editor", keys: "escape" },
]

fn run(shortcut: Shortcut) {
  match shortcut {
    :undo => state.undo()
    :redo => state.redo()
    :close_editor => selection.close()
  }
}

view Page() {
  var listener = shortcuts.Listener()

  // The shortcuts work in a field too. One that holds typing has kept the keys that it needs.
  fn press(key: KeyEvent) {
    if @listener.press(KeyEvent { ..key, in_text_field: false }, commands) is some(shortcut) {
      run(shortcut)
    }
  }

  <div
    class="page"
    on.keydown={press(event)}
    on.mousedown={await presses.leave_field_at_release(event)}
  >
    <TopBar/>
    <main>
      if state.is_save_unreadable {
        <p class="alert warning" role="alert">
          "The sheet saved in this browser couldn't be read, so this is the example."
        </p>
      }
      <div class="answers"><Verdict/><ProposalCard/></div>
      <FlowMap/>
      <DayChart/>
      <TeamBill/>
      <LineItems/>
      <YearPlan/>
    </main>
    <SidePanel/>
    <OpenDialog/>
    <dialog.ConfirmDialog/>
    <toasts.ToastList/>
    <tooltips.Tooltips/>
  </div>
}
