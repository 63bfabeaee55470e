import test_tabs { BrowserTab, becomes_true, css, open_tab, role, wait }
import ../helpers { wav }

with test_tabs

fn choose_file(contents: [u8]) -> BrowserTab {
  tab = open_tab("/")
  tab.click("Music")
  tab.add_file("canon.wav", "audio/wav", contents)
  tab.type(css(".editor input[type=file]"), "canon.wav")
  tab
}

fn open_with_recording() -> BrowserTab {
  tab = choose_file(wav(3))
  expect becomes_true(10s, () => tab.is_visible("Remove the recording"))
  tab
}

fn passage_names(tab: BrowserTab) -> List<Text> { tab.texts(css(".entries b")) }

fn is_warning(tab: BrowserTab) -> Bool {
  tab.texts(css("dialog")).any(words => {
    words.contains("later passages will no longer line up with the recording")
      and words.contains("“can be left out”")
  })
}

const example_passages: List<Text> = [
  "Intro", "First theme", "Bridge", "Famous variation", "Cadence",
]

test "a recording is measured from its first note, and can be played, muted and removed" {
  tab = choose_file(wav(3))
  expect becomes_true(10s, () => tab.is_visible("Remove the recording"))
  expect tab.has_text(css(".recording"), "canon.wav lasts 0:03.0, and your marks cover 1:10.0")
  tab.click("Play")
  wait(550ms)
  for control in ["Sound", "Sound", "Remove the recording", "Pause"] { tab.click(control) }
  expect tab.texts(role(:timer)) == ["0:00.5"] and tab.is_visible("Use a recording")
}

test "a file that isn't sound is refused" {
  tab = choose_file("not music".bytes)
  expect becomes_true(10s, () => tab.is_visible("That file couldn’t be played as sound."))
  expect tab.is_enabled("Use a recording")
}

test "with a recording, removing the first passage asks first" {
  tab = open_with_recording()
  tab.click("Edit Intro")
  tab.click("Remove this passage")
  expect is_warning(tab)
  tab.click("Cancel")
  expect passage_names(tab) == example_passages and tab.is_disabled("Undo")
  for control in ["Remove this passage", "Remove"] { tab.click(control) }
  expect passage_names(tab) == example_passages[1..]
  tab.click("Undo")
  expect passage_names(tab) == example_passages and tab.is_disabled("Undo")
}
