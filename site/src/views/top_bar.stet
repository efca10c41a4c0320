// The sheet's title and commands, with the total kept in sight while the page scrolls.
import icons { Icon }
import ../state
import ../words
import ./inputs { NameInput }
import ./sheet_menu { SheetMenu }

pub view TopBar() {
  <header class="top-bar dark screen-only">
    <h1><Icon name={icons.truck}/><span>"Event Stream Cost Sheet"</span></h1>
    <NameInput
      class="title"
      aria-label="Sheet title"
      text={state.sheet.title}
      on.rename={state.change(it => it.title = copy value)}
    />
    <p id="running-total" role="status">
      "{words.servers(state.figures.sizing.total)} · {words.dollars(state.figures.bill.total)}"
    </p>
    <button
      class="ghost icon"
      aria-label="Undo"
      data-tip="Undo"
      disabled={not state.can_undo}
      on.click={state.undo()}
    >
      <Icon name={icons.undo_2}/>
    </button>
    <button
      class="ghost icon"
      aria-label="Redo"
      data-tip="Redo"
      disabled={not state.can_redo}
      on.click={state.redo()}
    >
      <Icon name={icons.redo_2}/>
    </button>
    <SheetMenu/>
  </header>
  <h1 class="print-only">{state.sheet.title}</h1>
}
