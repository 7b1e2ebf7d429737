// The guide as a whole: its title, its file, and starting again.
import browser
import icons { Icon }
import json
import uploads
import widgets/dialog
import ../notebook
import ../printing
import ../rules/edits
import ../rules/guide { Guide }
import ../rules/sample

const empty_guide = Guide { title: "Trees of the park", traits: [], species: [] }

pub view GuideDialog(on.close) {
  var problem: Text? = none
  var typed_title: Text? = none
  var unread = notebook.unread_text()

  // A field gets no change event when Escape closes its dialog, so closing saves the title too.
  fn keep_title() {
    if @typed_title.take() is some(title) { notebook.change(it => edits.set_title(edit it, title)) }
  }

  fn close() {
    keep_title()
    on.close()
  }

  action open(file: File) {
    skip if running

    @problem = none
    opened = guide.read(await Files.read_text(file) else "") else {
      @problem = "That file isn't a guide that was saved from this page. Nothing was changed."
      return
    }

    if await replace_guide(opened) { await on.close() }
  }

  <dialog.Dialog aria-label="This guide" on.close={close()}>
    <h2>"This guide"</h2>
    <div class="stack">
      <label>
        "Title"
        <input
          value={@typed_title else notebook.guide.title}
          on.input={@typed_title = value}
          on.change={keep_title()}
        />
      </label>
      <p class="muted">
        "It's kept in this browser as you work. Save it to a file for a backup, or to hand it to someone else."
      </p>
      <div class="choices">
        <button on.click={download()}><Icon name={icons.download}/>"Save to a file"</button>
        <uploads.FileButton
          accept=".json,application/json"
          multiple={false}
          on.files={for file in value { open(file) }}
        >
          <Icon name={icons.folder_open}/>"Open a file"
        </uploads.FileButton>
        <button on.click={if await replace_guide(empty_guide) { await on.close() }}>
          <Icon name={icons.file_plus}/>"Start an empty guide"
        </button>
        <button on.click={if await replace_guide(sample.park) { await on.close() }}>
          <Icon name={icons.trees}/>"Load the sample park"
        </button>
      </div>
      if @unread is some(text) {
        <p class="muted">
          "A guide that was saved here couldn't be read. Its file could be mended, and opened again."
        </p>
        <button on.click={Files.download(File([text], "Unread guide.json"))}>
          <Icon name={icons.download}/>"Save the unread guide to a file"
        </button>
      }
      if @problem is some(message) { <p class="alert danger" role="alert">{message}</p> }
      <button class="primary done" on.click={close()}>"Done"</button>
    </div>
  </dialog.Dialog>
}

fn download() {
  Files.download(File([json.encode(notebook.guide)], "{notebook.guide.title}.json"))
}

// Asks first, and returns whether the guide was replaced.
fn replace_guide(next: Guide) -> Bool {
  is_agreed = await dialog.confirm(
    "Replace “{notebook.guide.title}”?",
    detail: "Undo can bring it back until you close or reload this page, or another tab changes the guide.",
    accept: "Replace",
    is_destructive: true,
  )

  if not is_agreed { return false }
  printing.clear_ticks()
  notebook.change(it => it = next)
  true
}
