import test_tabs { BrowserTab, css }
import ./rules/guide { Guide }
import ./rules/parks { Plan }
import ./steps { messages, open_guide, open_page, open_trait, rows, saved_guide }

with test_tabs

test "she's told when a move leaves out a question that she wrote, and only then" {
  tab = open_page()
  steps.select(tab, "6a")
  tab.click("Move")
  steps.select(tab, "3b")
  expect rows(tab)[10] == "3b Twigs alternate > 6 Leaf edges?"
    and not tab.screen().contains("Left out")
  tab.click("Undo")

  steps.select(tab, "7a")
  tab.click("Write your own question")
  tab.type("Trait", "End buds (out of season)")
  tab.click("Ask it")
  steps.select(tab, "6a")
  tab.click("Move")
  steps.select(tab, "3b")
  expect not rows(tab).any(row => row.contains("End buds"))
  expect tab.is_visible(
    "Left out of the summer key: questions about End buds, which don't help there. Undo brings them back."
  )
}

type Rearrangement = move_up | ask_first | take_out | remove_trait

// Makes the change at the start of the summer key.
fn carry_out(tab: BrowserTab, change: Rearrangement, before: Guide) {
  questions = before.outline(:summer).questions
  match change {
    :move_up => {
      deepest = questions.keys().max_by(route => route.size) else panic("it has questions")
      tab.click(css("[data-branch={id_of(deepest)}] .lead"))
      tab.click("Move")
      tab.click(css("[data-branch=start] .lead"))
    }
    :ask_first => for button in ["Ask another first", "Ask it"] { tab.click(button) }
    :take_out => tab.click("Take out")
    :remove_trait => {
      open_trait(tab, before.find_trait(questions[[]].trait_id)?.name else "")
      tab.click("Remove trait")
    }
  }
}

test "no question leaves any season's key unless she asked for that, or is told" {
  set_time_limit(120s)
  before =
    parks.park(Plan { seed: each(2, 3), traits: 5, species: 6, questions: 10, has_high_ids: false })
  change = each(Rearrangement.all)
  tab = open_guide(before)
  carry_out(tab, change, before)
  after = saved_guide(tab)
  notices = tab.screen().lines().filter(line => line.contains("Left out of"))

  var lost_count = 0
  for season in Season.all {
    kept = after.outline(season).questions.values()
    for route, question in before.outline(season).questions {
      trait = after.find_trait(question.trait_id) else continue
      if kept.has(question) or (change == :take_out and route.is_empty()) { continue }
      expect notices.any(notice => notice.contains(season.name) and notice.contains(trait.name))
      lost_count += 1
    }
  }

  expect lost_count > 0
}

test "finishing is refused as a whole if it would pass the limit on questions" {
  set_time_limit(120s)
  tab = open_guide(parks.mingled_families(16, 32))
  tab.click("Finish with suggestions")
  expect messages(tab) == ["That would make more than 500 questions, so nothing was changed."]
  expect tab.is_disabled("Undo")
}

test "finishing a key that's just within the limit gives no message" {
  set_time_limit(120s)
  tab = open_guide(parks.mingled_families(15, 32))
  tab.click("Finish with suggestions")
  expect saved_guide(tab).outline(:summer).questions.size == 479 and messages(tab).is_empty()
}
