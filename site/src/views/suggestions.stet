// The questions that are worth asking at a branch, each with the way that it would divide the
// species.
import icons { Icon }
import ../rules/flow { Side }
import ../rules/suggest
import ../rules/survey { Branch }
import ../rules/traits { Trait }
import ../rules/words
import ../workbench
import ./leaf { Leaves }

const most_shown = 3

pub view Suggestions(branch: Branch) {
  if branch.suggestions.is_empty() { return }
  <section class="suggestions">
    <h3>"Suggested questions"</h3>
    for place, it in branch.suggestions[..min(branch.suggestions.size, most_shown)]
        key it.trait.id {
      <article class="suggestion">
        <header>
          <h4>"{it.trait.name}?"</h4>
          if not it.is_decisive { <small class="badge warning">"Only sometimes helps"</small> }
          <button
            class="small end"
            class.primary={place == 0 and it.is_decisive}
            aria-label="Ask about {it.trait.name}"
            on.click={workbench.ask(branch.route, it.question)}
          >
            <Icon name={icons.plus}/>"Ask"
          </button>
        </header>
        <Division branch={branch} trait={it.trait} first={it.question.first}/>
      </article>
    }
  </section>
}

// The two answers to a question at a branch, and the species that follow each.
pub view Division(branch: Branch, trait: Trait, first: [Int]) {
  live answers = Side.all.map(side => {
    followers = suggest.followers(branch.species, branch.trail, trait, first, side)
    (side, words.labels(flow.answer(branch.trail, trait, first, side), followers), followers)
  })

  for (side, labels, followers) in @answers key side {
    <p class="answer">
      <i>"{side.name} "</i>
      <span>{words.choices(labels)}</span>
      if followers.is_empty() {
        <small class="danger">" Dead end"</small>
      } else {
        <Leaves species={followers} most={7}/>
      }
    </p>
  }
  if words.shared_phrase(@answers[0].1, @answers[1].1) is some(phrase) {
    <p class="alert warning">{alike_warning(phrase)}</p>
  }
}

pub fn alike_warning(phrase: Str) -> Text {
  "Both answers say “{phrase}”, so a visitor may not know which to take."
}
