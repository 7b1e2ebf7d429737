import json
import test_tabs { css, role }
import ../rules/guide { Guide }
import ../rules/sample
import ../steps { choose_file, open_file, open_page, rows, show }

with test_tabs

test "a guide is saved to a file, and opened again" {
  tab = open_page()
  tab.click("Finish with suggestions")
  finished = rows(tab)
  tab.click("Guide")
  tab.type("Title", "Mill Woods")
  tab.click("Save to a file")
  [file] = tab.downloads() else panic("expected one download")
  expect file.name == "Mill Woods.json"
  tab.click("Start an empty guide")
  tab.click("Replace")
  expect tab.is_visible("A key starts with traits and trees")
  open_file(tab, file.body)
  expect tab.texts(css("h1")) == ["Mill Woods"] and rows(tab) == finished
}

test "a file that isn't a guide, a blank title and a change of mind all change nothing" {
  tab = open_page()
  choose_file(tab, `{"title": "Notes"}`)
  expect tab.has_text(role(:alert), "That file isn't a guide")
  tab.type("Title", " ")
  tab.click("Start an empty guide")
  tab.click("Cancel")
  tab.click("Done")
  expect tab.is_disabled("Undo") and rows(tab).size == 15
}

test "a title that's typed is kept if the dialog is closed with Escape" {
  tab = open_page()
  tab.click("Guide")
  tab.type("Title", "Mill Woods")
  tab.press("escape")
  expect tab.texts(css("h1")) == ["Mill Woods"]
}

test "a key is written from nothing" {
  tab = open_page()
  tab.click("Guide")
  tab.click("Start an empty guide")
  tab.click("Replace")
  for screen in ["Print", "Try it", "Species", "Write the key"] { show(tab, screen) }

  tab.click("Go to the traits")
  tab.click("Add trait")
  for (field, text) in [("Name", "Thorns"), ("State 1", "long"), ("State 2", "absent")] {
    tab.type(field, text)
  }

  tab.click("Save")
  show(tab, "Write the key")
  tab.click("Go to the species")
  for (name, state) in [("Hawthorn", "long"), ("Elm", "absent")] {
    tab.click("Add species")
    tab.type("Name", name)
    tab.click(css("dialog .toggle", text: state))
    tab.click("Save")
  }

  show(tab, "Write the key")
  tab.click("Ask about Thorns")
  tab.reload()
  expect rows(tab)[1..] == ["1a Thorns long > Hawthorn", "1b Thorns absent > Elm"]
  expect tab.is_visible("Every branch is finished") and tab.texts(css("dd")) == ["2 of 2", "1.0"]
}

test "a saved guide that's damaged is reported" {
  tab = open_page()
  tab.store(
    :local,
    "guide",
    `{"title":"","traits":[{"id":1,"name":"","states":[],"seasons":[]}],"species":[]}`,
  )
  tab.reload()
  expect tab.has_text(role(:alert), "couldn't be read") and rows(tab).size == 15
}

test "a saved guide that can't be read can still be saved to a file" {
  damaged = json.encode(Guide { ..sample.park, title: " " })
  tab = open_page()
  tab.click("Guide")
  expect not tab.is_visible("Save the unread guide to a file")
  tab.store(:local, "guide", damaged)
  tab.reload()
  tab.click("Guide")
  tab.click("Save the unread guide to a file")
  expect tab.downloads().map(file => file.text()) == [damaged]
}

test "whatever couldn't be read, and whatever she does next, she can get it back exactly" {
  set_time_limit(120s)
  whole = json.encode(Guide { ..sample.park, title: "Bois d'été" })
  damaged = each(whole[..whole.size / 2], whole.replace("Red oak", "black OAK"))
  steps: List<Str> =
    each([], ["Finish with suggestions", "Undo"], ["Guide", "Start an empty guide", "Replace"])

  tab = open_page()
  tab.store(:local, "guide", damaged)
  if each(true, false) { tab.reload() }
  for step in steps { tab.click(step) }

  tab.reload()
  tab.click("Guide")
  tab.click("Save the unread guide to a file")
  expect tab.downloads().map(file => file.text()) == [damaged]
}

test "a file in which both leads of a question would read alike isn't opened" {
  var guide = sample.park
  guide.traits[0].states[1].label = "Evergreen"
  tab = open_page()
  choose_file(tab, json.encode(guide))
  expect tab.has_text(role(:alert), "That file isn't a guide")
  tab.click("Done")
  expect tab.is_disabled("Undo")
}

test "a species that's added to a file with the highest id is still there after a reload" {
  var guide = Guide { ..sample.park, title: "Mill Woods" }
  guide.species[0].id = 1_099_511_627_776
  tab = open_page()
  open_file(tab, json.encode(guide))
  show(tab, "Species")
  tab.click("Add species")
  tab.type("Name", "Elm")
  tab.click("Save")
  tab.reload()
  expect tab.texts(css("h1")) == ["Mill Woods"] and tab.texts(css("dd"))[0] == "0 of 19"
}
