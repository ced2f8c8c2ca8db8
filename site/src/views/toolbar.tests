import json
import test_tabs { BrowserTab, css, open_tab, role }
import ../helpers { choose_new, enter, open_file, open_saved_copy, order_rows, verdict }
import ../rules/examples

with test_tabs

fn shot_name(tab: BrowserTab) -> Text { tab.texts(css(".shot-name")).join("") }

test "an example opens with its own damaged frame" {
  tab = open_tab("/")
  choose_new(tab, "Vase rewind")
  expect order_rows(tab)[1] == "Dust element | 1001-1025 | 1001-1020 | 1021-1025 | 5"
  expect tab.texts(css(".damage-note p"))
    == ["Vase plate 1024 would spoil 2 delivered frames: 1024, 1049"]
}

test "New has an example with a ramp" {
  tab = open_tab("/")
  choose_new(tab, "Skate jump")
  expect verdict(tab)[0] == "4 frames to order" and tab.is_visible("5 keys, speeds")
}

test "work that isn't in a file is replaced only after asking, and Undo brings it back" {
  tab = open_tab("/")
  enter(tab, "Shot name", "ABC_010")
  choose_new(tab, "Blank shot")
  tab.click("Cancel")
  expect shot_name(tab) == "ABC_010"
  choose_new(tab, "Blank shot")
  tab.click("Replace")
  expect shot_name(tab) == "Untitled shot" and verdict(tab)[0] == "Every needed frame is on hand"
  tab.click("Undo")
  expect shot_name(tab) == "ABC_010"
}

test "work that has been saved is replaced without asking, and Undo brings it back" {
  tab = open_tab("/")
  enter(tab, "Shot name", "ABC_010")
  tab.click("Save")
  choose_new(tab, "Blank shot")
  expect tab.count(role(:dialog)) == 0 and shot_name(tab) == "Untitled shot"
  tab.click("Undo")
  expect shot_name(tab) == "ABC_010"
}

test "a saved file opens in another browser, with the same order" {
  tab = open_tab("/")
  enter(tab, "Range to deliver", "1010-1050")
  other = open_saved_copy(tab)
  expect tab.downloads()[0].name == "Rooftop chase.json"
  expect order_rows(other) == order_rows(tab) and verdict(other)[0] == "10 frames to order"
}

test "a file that isn't a shot is refused" {
  tab = open_tab("/")
  open_file(tab, "notes.json", each(`{"name":"Notes","boxes":[]}`, "moov", "").bytes)
  expect tab.is_visible("notes.json isn't a shot that this page saved.")
  expect shot_name(tab) == "Rooftop chase"
}

test "a file from a text editor opens, with a byte order mark and a blank line" {
  tab = open_tab("/")
  open_file(tab, "edited.json", "\u{feff}\n{json.encode(examples.blank())}".bytes)
  expect shot_name(tab) == "Untitled shot"
}

test "a stored shot that can't be read isn't passed off as the example" {
  tab = open_tab("/")
  expect tab.count(css(".storage-problem")) == 0
  tab.store(:local, "shot", "\{")
  tab.reload()
  expect tab.has_text(css(".storage-problem"), "couldn't be read")
}

test "the shot can still be changed when the browser's storage is full" {
  tab = open_tab("/")
  tab.set_storage_full(true)
  enter(tab, "Range to deliver", "1002-1019")
  expect verdict(tab)[0] == "Every needed frame is on hand"
  expect tab.has_text(css(".storage-problem"), "Save it to a file")
}
