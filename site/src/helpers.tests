import test_tabs { BrowserTab, css }

// Types in a field and presses Enter, which is when the page takes what's there.
pub fn enter(tab: BrowserTab, field: Str, text: Str) {
  tab.type(field, text)
  tab.press_in(field, "enter")
}

// The first entry, the last entry, the end of the music, and what's left over or missing.
pub fn figures(tab: BrowserTab) -> List<Text> { tab.texts(css(".verdict dd")) }

pub fn starts(tab: BrowserTab) -> List<Text> { tab.texts(css(".lane .walking")) }

pub fn order(tab: BrowserTab) -> List<Text> { tab.texts(css(".names b")) }

pub const example_figures: List<Text> = ["0:08.0", "1:05.0", "1:42.0", "3 s"]
pub const example_order: List<Text> = ["Priya", "Jonah", "Clara", "Maya", "Theo", "Wren", "Eleanor"]
