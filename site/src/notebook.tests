import json
import test_tabs { css, role }
import ./rules/sample
import ./steps { open_page, rows }

with test_tabs

const mill_woods = Guide { ..sample.park, title: "Mill Woods" }

test "a tab that missed another's save doesn't erase it" {
  button = each("Ask about Needles at 3b", "Undo", "Redo")
  tab = open_page()
  for step in ["Ask about Needles at 2b", "Finish with suggestions", "Undo"] { tab.click(step) }

  // A tab doesn't hear of a save while the browser has it frozen.
  tab.store(:local, "guide", json.encode(mill_woods), is_heard: false)
  tab.click(button)
  tab.reload()
  expect tab.texts(css("h1")) == ["Mill Woods"]
}

test "when the browser's storage is full, she's told, and her changes still add up" {
  tab = open_page()
  tab.click("Ask about Needles at 2b")
  tab.set_storage_full(true)
  for step in ["Ask about Needles at 3b", "Finish with suggestions", "Undo"] { tab.click(step) }

  expect tab.has_text(role(:alert), "couldn't be saved") and rows(tab).size == 19
}
