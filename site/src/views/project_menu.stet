// Starting afresh, and moving the whole project in and out of a file.
import browser
import icons { Icon }
import json
import uploads { FileButton }
import widgets/dialog
import widgets/menus { Menu, MenuItem }
import widgets/toasts
import ../rules/example { example_project }
import ../rules/project { Project, read_project }
import ../state

// `on.blank` is sent when an empty project has been started.
pub view ProjectMenu(on.blank) {
  action start_blank() {
    skip if running

    if await replace_with(Project.blank(), "Start with an empty office?") { await on.blank() }
  }

  if state.is_example {
    <p class="example">
      "This office is made up. "
      <button class="link" on.click={start_blank()}>"Start your own"</button>
    </p>
  }
  <FileButton
    class="icon ghost"
    aria-label="Open a file"
    data-tip="Open a file"
    accept=".json"
    multiple={false}
    on.files={for file in value { open_file(file) }}
  >
    <Icon name={icons.folder_open}/>
  </FileButton>
  <Menu class="icon ghost" aria-label="More">
    view label() { <Icon name={icons.ellipsis}/> }
    <MenuItem on.click={download()}>"Save everything to a file"</MenuItem>
    if not state.unreadable_texts.is_empty() {
      <MenuItem on.click={download_unreadable()}>"Save what couldn’t be read"</MenuItem>
    }
    <MenuItem on.click={start_blank()}>"Start with an empty office"</MenuItem>
    <MenuItem on.click={show_example()}>"Go back to the example"</MenuItem>
  </Menu>
}

// This asks first, unless all that would go is the untouched example.
fn replace_with(opened: Project, question: Str) -> Bool {
  state.catch_up()
  if state.current != example_project() {
    detail = "That replaces the energy use, quotes and saved plans that are here now."
    is_agreed =
      await dialog.confirm(question, detail: detail, accept: "Replace", is_destructive: true)
    if not is_agreed { return false }
  }

  state.open_project(opened)
  true
}

action show_example() {
  skip if running

  _ = await replace_with(example_project(), "Go back to the example?")
}

fn download() {
  Files.download(File([json.encode(state.current)], "emission-cut-plans.json"))
}

fn download_unreadable() {
  for text in state.unreadable_texts { Files.download(File([text], "unreadable-plans.json")) }
}

action open_file(file: File) {
  queue if running

  if await Files.read_text(file) is some(text) and read_project(text) is some(opened) {
    _ = await replace_with(opened, "Open this file?")
  } else {
    toasts.show("That file wasn’t saved by this planner, or has been damaged.", kind: :error)
  }
}
