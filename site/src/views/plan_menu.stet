// Starting afresh, and keeping a plan in a file, which is how a dressmaker has one for each client.
import browser
import icons { Icon }
import uploads
import widgets/dialog
import widgets/menus
import widgets/toasts
import ../playhead
import ../rules/examples
import ../rules/saved_wedding
import ../rules/wedding { Wedding }
import ../speaker
import ../store

// The largest plan is a small fraction of this.
const largest_file = 1_000_000

pub view PlanMenu() {
  <menus.Popover class="ghost" popup_label="Plan" popup_class="plan-menu">
    view label() { <Icon name={icons.folder_open}/>"Plan" }
    <button
      class="ghost"
      on.click={start_from(Wedding { ..examples.blank(), units: store.wedding.units })}
    >
      <Icon name={icons.file_plus}/>"Start a new plan"
    </button>
    <button class="ghost" on.click={start_from(examples.example())}>
      <Icon name={icons.sparkles}/>"Load the example"
    </button>
    <uploads.FileButton
      class="ghost"
      accept=".json"
      multiple={false}
      on.files={for file in value { open_file(file) }}
    >
      <Icon name={icons.upload}/>"Open a file"
    </uploads.FileButton>
    <button class="ghost" on.click={save_file()}>
      <Icon name={icons.download}/>"Save to a file"
    </button>
  </menus.Popover>
}

action start_from(next: Wedding) {
  skip if running

  menus.close_popover()
  has_own_work = not [examples.example(), examples.blank(), next].has(store.wedding)
  detail = "This browser keeps one plan at a time. To keep this one, save it to a file first."
  if has_own_work
      and not await dialog.confirm("Replace this plan?", detail: detail, accept: "Replace") {
    return
  }

  playhead.pause()
  speaker.forget_recordings()
  store.change(it => it = next)
}

action open_file(file: File) {
  queue if running

  text = if Files.size(file) <= largest_file { await Files.read_text(file) } else { none }
  if text is some(saved) and saved_wedding.read(saved) is some(opened) { return start_from(opened) }

  toasts.show("That file isn’t a plan that was saved from this page.", kind: :error)
}

fn save_file() {
  menus.close_popover()
  title = if store.wedding.title.is_blank() { "Procession" } else { store.wedding.title }
  Files.download(File([saved_wedding.write(store.wedding)], "{title}.json"))
}
