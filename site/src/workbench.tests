import test_tabs { css }
import ./steps { open_page, rows }

with test_tabs

test "she's told when a move leaves out a question that she wrote, and only then" {
  tab = open_page()
  steps.select(tab, "6a")
  tab.click("Move")
  steps.select(tab, "3b")
  expect rows(tab)[10] == "3b Twigs alternate > 6 Leaf edges?"
    and not tab.screen().contains("Left out")
  tab.click("Undo")

  steps.select(tab, "7a")
  tab.click("Write your own question")
  tab.type("Trait", "End buds (out of season)")
  tab.click("Ask it")
  steps.select(tab, "6a")
  tab.click("Move")
  steps.select(tab, "3b")
  expect not rows(tab).any(row => row.contains("End buds"))
  expect tab.is_visible(
    "Left out of the summer key: questions about End buds, which don't help there. Undo brings them back."
  )
}
