import json
import test_tabs { BrowserTab, css, open_tab }
import ../helpers { enter, order_rows, verdict }
import ../rules/examples

with test_tabs

fn shot_name(tab: BrowserTab) -> Text { tab.texts(css(".shot-name")).join("") }

fn start(tab: BrowserTab, choice: Str) {
  tab.click("New")
  tab.click(choice)
}

test "an example opens with its own damaged frame" {
  tab = open_tab("/")
  start(tab, "Vase rewind")
  expect order_rows(tab)[1] == "Dust element | 1001-1025 | 1001-1020 | 1021-1025 | 5"
  expect tab.texts(css(".damage-note p"))
    == ["Vase plate 1024 would spoil 2 delivered frames: 1024, 1049"]
}

test "New has an example with a ramp" {
  tab = open_tab("/")
  start(tab, "Skate jump")
  expect verdict(tab)[0] == "4 frames to order" and tab.is_visible("5 keys, speeds")
}

test "work that isn't in a file is replaced only after asking, and Undo brings it back" {
  tab = open_tab("/")
  enter(tab, "Shot name", "ABC_010")
  start(tab, "Blank shot")
  tab.click("Cancel")
  expect shot_name(tab) == "ABC_010"
  start(tab, "Blank shot")
  tab.click("Replace")
  expect shot_name(tab) == "Untitled shot" and verdict(tab)[0] == "Every needed frame is on hand"
  tab.click("Undo")
  expect shot_name(tab) == "ABC_010"
}

test "a saved file opens in another browser, with the same order" {
  tab = open_tab("/")
  enter(tab, "Range to deliver", "1010-1050")
  tab.click("Save")
  file = tab.downloads()[0]
  other = open_tab("/", browser: "other")
  other.add_file(file.name, "application/json", file.body)
  other.type("Open", "Rooftop chase.json")
  expect order_rows(other) == order_rows(tab) and verdict(other)[0] == "10 frames to order"
}

test "a file that isn't a shot is refused" {
  tab = open_tab("/")
  tab.add_file(
    "notes.json",
    "application/json",
    each(`{"name":"Notes","boxes":[]}`, "moov", "").bytes,
  )
  tab.type("Open", "notes.json")
  expect tab.is_visible("notes.json isn't a shot that this page saved.")
  expect shot_name(tab) == "Rooftop chase"
}

test "a file from a text editor opens, with a byte order mark and a blank line" {
  tab = open_tab("/")
  tab.add_file("edited.json", "application/json", "\u{feff}\n{json.encode(examples.blank())}".bytes)
  tab.type("Open", "edited.json")
  expect shot_name(tab) == "Untitled shot"
}

test "a stored shot that can't be read isn't passed off as the example" {
  tab = open_tab("/")
  expect tab.count(css(".storage-problem")) == 0
  tab.store(:local, "shot", "\{")
  tab.reload()
  expect tab.has_text(css(".storage-problem"), "couldn't be read")
}

test "the shot can still be changed when the browser's storage is full" {
  tab = open_tab("/")
  tab.set_storage_full(true)
  enter(tab, "Range to deliver", "1002-1019")
  expect verdict(tab)[0] == "Every needed frame is on hand"
  expect tab.has_text(css(".storage-problem"), "Save it to a file")
}
