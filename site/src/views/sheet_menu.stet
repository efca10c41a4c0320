// The commands that act on the whole sheet, such as opening and sharing it.
import browser
import icons { Icon }
import json
import router
import uploads
import widgets/dialog
import widgets/menus { Menu, MenuItem }
import widgets/toasts
import ../exchange
import ../rules/example
import ../rules/sheet { Sheet }
import ../selection
import ../state

// The fullest sheet takes a small part of this.
const max_file_bytes = 2_000_000

var is_choosing_file = false

pub view SheetMenu() {
  <Menu class="ghost" aria-label="Sheet">
    view label() {
      <Icon name={icons.menu}/><span class="wide-only">"Sheet"</span>
    }
    <MenuItem on.click={copy_link()}><Icon name={icons.link}/>"Copy a link to it"</MenuItem>
    <MenuItem on.click={download_bill()}>
      <Icon name={icons.sheet}/>"Download the bill as CSV"
    </MenuItem>
    <MenuItem on.click={download_plan()}>
      <Icon name={icons.calendar}/>"Download the plan as CSV"
    </MenuItem>
    <hr/>
    <MenuItem on.click={download_sheet()}><Icon name={icons.download}/>"Save to a file"</MenuItem>
    <MenuItem on.click={@is_choosing_file = true}>
      <Icon name={icons.folder_open}/>"Open a file"
    </MenuItem>
    <hr/>
    <MenuItem on.click={open_sheet(Sheet("Untitled sheet", "My team"))}>
      <Icon name={icons.file}/>"Start a blank sheet"
    </MenuItem>
    <MenuItem on.click={open_sheet(example.parcel_network())}>
      <Icon name={icons.truck}/>"Load the example"
    </MenuItem>
  </Menu>
}

pub view OpenDialog() {
  if @is_choosing_file {
    <dialog.Dialog aria-label="Open a sheet" on.close={@is_choosing_file = false}>
      <h2>"Open a sheet"</h2>
      <uploads.DropZone class="empty" on.files={if value.first() is some(file) { open_file(file) }}>
        <p>"Drop a file that was saved from this page."</p>
        <uploads.FileButton
          accept=".json"
          multiple={false}
          on.files={for file in value { open_file(file) }}
        >
          "Choose a file"
        </uploads.FileButton>
      </uploads.DropZone>
      <footer><button type="button" on.click={@is_choosing_file = false}>"Cancel"</button></footer>
    </dialog.Dialog>
  }
}

// Undo doesn't outlast a reload, so this asks before it replaces anything but the example.
action open_sheet(sheet: Sheet) {
  restart if running

  if state.sheet != example.parcel_network() and state.sheet != sheet {
    question = "Replace “{state.sheet.title}” with “{sheet.title}”?"
    detail = "This browser keeps one sheet. To keep both, save this one to a file first."
    if not await dialog.confirm(question, detail, accept: "Replace") { return }
  }

  selection.close()
  state.change(saved => saved = copy sheet)
}

action open_file(file: File) {
  skip if running

  text = if Files.size(file) <= max_file_bytes { await Files.read_text(file) } else { none }
  sheet = exchange.from_json(text else "")
    else return toasts.show("That file isn't a sheet that this page can read.", kind: :error)
  @is_choosing_file = false
  open_sheet(sheet)
}

task watch_address {
  restart on router.fragment()

  if exchange.is_sheet_fragment(router.fragment()) { open_link(router.fragment()) }
}

action open_link(fragment: Text) {
  restart if running

  // The sheet leaves the address, so that a reload doesn't offer it in place of later changes. That
  // has to be over before any question is asked, since a change of address declines one.
  router.replace("#")
  await sleep(50ms)
  match exchange.from_fragment(fragment) {
    some(sheet) => open_sheet(sheet)
    none => toasts.show("That link is damaged. It may have been cut short.", kind: :error)
  }
}

action copy_link() {
  skip if running

  (address, _) = window.location.href.cut('#')
  if await Clipboard.write("{address}#{exchange.to_fragment(state.sheet)}") {
    toasts.show("Copied. The link holds the sheet as it is now.", kind: :success)
  } else {
    toasts.show("This browser wouldn't copy the link.", kind: :error)
  }
}

fn download_sheet() {
  Files.download(File([json.encode(state.sheet)], "{state.sheet.title}.json"))
}

fn download_bill() {
  bill = exchange.bill_csv(state.bill_rows)
  Files.download(File([bill], "{state.sheet.title} bill.csv"))
}

fn download_plan() {
  periods = state.plan_periods
    else return toasts.show("The plan has no figures, since a peak is too high.", kind: :warning)
  plan = exchange.plan_csv(periods, state.sheet.teams)
  Files.download(File([plan], "{state.sheet.title} plan.csv"))
}
