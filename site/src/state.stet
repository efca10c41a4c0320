// The sheet that's open, and what's worked out from it. Every change goes through `change`, which
// saves it in the browser and makes it a step to undo.
import storage
import extra/undo { History }
import widgets/toasts
import ./plan_statement
import ./rules/estimate { Estimate }
import ./rules/example
import ./rules/plan { Plan }
import ./rules/proposal { Proposal, plan_without_proposal }
import ./rules/schedule
import ./rules/sheet { Refusal, Sheet }
import ./statement
import ./words

const max_undo_steps = 200

var history = History<Sheet>.new(max_undo_steps)

// Undo would erase another tab's work, so a change from there ends the history.
live store = storage.slot("sheet", example.parcel_network(), on.outside_change: @history.clear())

pub live sheet = @store.value
pub live figures = Estimate.of(@sheet)
pub live proposal = Proposal.of(@sheet, @figures)
pub live bill_rows = statement.bill_rows(@sheet.teams, @figures.bill, @proposal?.today.bill)
pub live starts = schedule.starts_of(@sheet)
pub live plan = Plan.of(@sheet)

pub live plan_periods =
  @plan.map(year => plan_statement.periods(year, plan_without_proposal(@sheet)))

pub live is_save_unreadable = @store.is_unreadable
pub live can_undo = @history.can_undo()
pub live can_redo = @history.can_redo()

// Whether the flow is marked as proposed, or depends on one that is.
pub fn is_in_proposal(id: Int) -> Bool {
  @proposal is some(proposal) and proposal.flows.any(flow => flow.id == id)
}

// Returns false if the sheet refuses the change, after telling the person why.
pub fn change(make_change: pure fn(edit Sheet) fails Refusal) -> ignorable Bool {
  before = @store.change(saved => {
    original = copy saved
    make_change(edit saved)
    original
  }) catch refusal {
    toasts.show(words.refusal(refusal), kind: :warning)
    return false
  }

  if before != @store.value { @history.record(before) }
  true
}

pub fn undo() {
  var restored = copy @store.value
  if @history.undo(edit restored) { @store.set(restored) }
}

pub fn redo() {
  var restored = copy @store.value
  if @history.redo(edit restored) { @store.set(restored) }
}
