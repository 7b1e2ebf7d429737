// The question that a branch asks, and the buttons that write, change and remove it.
import icons { Icon }
import ../moving
import ../notebook
import ../printing
import ../rules/blanks { Warning }
import ../rules/couplets { Couplet }
import ../rules/survey { Branch }
import ../rules/words
import ../workbench
import ./question_dialog { QuestionDialog }
import ./suggestions { Division, alike_warning }

type Writing = nothing | new_question | rewording

pub view QuestionTools(branch: Branch) {
  var writing = Writing.nothing
  live current = workbench.outline.questions.get(branch.route)

  if branch.asked is some(trait) and @current is some(question) {
    <section class="asked">
      <h3>"Then it asks: {trait.name}?"</h3>
      <Division branch={branch} trait={trait} first={question.first}/>
      if printing.key.first_where(it => it.route == branch.route) is some(couplet) {
        <BackupLine couplet={couplet}/>
      }
      if notebook.blank_warnings.first_where(it => it.route == branch.route) is some(warning) {
        <Unrecorded warning={warning}/>
      }
      <div class="buttons">
        <button class="small" disabled={branch.route.is_empty()} on.click={start_moving(branch)}>
          <Icon name={icons.move}/>"Move"
        </button>
        <button class="small" on.click={@writing = :rewording}>
          <Icon name={icons.pencil}/>"Change answers"
        </button>
        <button class="small" on.click={@writing = :new_question}>
          <Icon name={icons.list_start}/>"Ask another first"
        </button>
        <button
          class="small"
          data-tip="Keeps the questions under it that still help"
          on.click={workbench.take_out(branch.route)}
        >
          <Icon name={icons.scissors}/>"Take out"
        </button>
        <button
          class="small"
          data-tip="Removes it, and every question under it"
          on.click={workbench.clear_from(branch.route)}
        >
          <Icon name={icons.trash_2}/>"Clear from here"
        </button>
      </div>
    </section>
  } else if branch.species.size > 0 and not notebook.guide.traits.is_empty() {
    <button on.click={@writing = :new_question}>
      <Icon name={icons.pencil}/>"Write your own question"
    </button>
  }

  if @writing != :nothing {
    // If another tab changes the question, the form starts over, so that it can't put back the old.
    <QuestionDialog
      key={@current}
      branch={branch}
      rewording={if @writing == :rewording { @current } else { none }}
      on.close={@writing = :nothing}
    />
  }
}

view BackupLine(couplet: Couplet) {
  line = couplet.backup_line() else return

  <p class="backup">{line}</p>
  if couplet.backup is some(instead) and instead.shared_phrase() is some(phrase) {
    <p class="alert warning">{alike_warning(phrase)}</p>
  }
}

view Unrecorded(warning: Warning) {
  <div class="unrecorded alert warning">
    <div>
      <p>{warning.text()}</p>
      <p class="names">{words.listed(warning.unrecorded.map(species => species.name), "and")}</p>
    </div>
  </div>
}

// The focus goes to the outline, where the arrows and Enter choose the question's new branch.
fn start_moving(branch: Branch) {
  moving.lift(branch.route)
  Window.focus_match(".outline", 0)
}
