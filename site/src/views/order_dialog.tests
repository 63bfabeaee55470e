import test_tabs { BrowserTab, css, open_blank_tab, open_tab, wait }
import ../helpers { example_order, order, starts }

with test_tabs

fn move_wren_up() -> BrowserTab {
  tab = open_tab("/")
  tab.click("Change the order")
  if each(true, false) { tab.click("Move Wren") } else { tab.press_in("Move Wren", "space") }
  tab.press("up")
  tab
}

test "someone who's moved with the keys and not put down walks where they were shown" {
  tab = move_wren_up()
  tab.click("Agree this order")
  expect order(tab)[4..] == ["Wren", "Theo", "Eleanor"]
  expect starts(tab)[4..] == ["0:40.0", "1:04.0", "1:13.0"]
}

test "Cancel changes nothing, though someone is being moved" {
  tab = move_wren_up()
  tab.click("Cancel")
  expect order(tab) == example_order and tab.is_disabled("Undo")
}

test "a passage that's moved with the keys and not put down is kept where it was shown" {
  tab = open_tab("/")
  for control in ["Music", "Reorder", "Move Bridge"] { tab.click(control) }
  tab.press("up")
  tab.click("Keep this order")
  expect tab.texts(css(".items b"))[..3] == ["Intro", "Bridge", "First theme"]
}

type Moving = dragged | tapped | held | dropped | put_back | after_another
type Agreeing = click | touch | keys

fn Moving.carry_out(self, tab: BrowserTab, names: [Text]) {
  handles = names.map(name => "Move {name}")
  match self {
    :dragged => tab.drag(handles[3], handles[0])
    :tapped => for at in [0, 3] { tab.tap(handles[at]) }
    else => {
      if self == :after_another { tab.drag(handles[4], handles[0]) }
      tab.press_in(handles[1], "space")
      for _ in 0..2 { tab.press("down") }
      if self == :dropped { tab.press("space") }
      if self == :put_back { tab.press("escape") }
    }
  }
}

fn Agreeing.carry_out(self, tab: BrowserTab, button: Str) {
  match self {
    :click => tab.click(button)
    :touch => tab.tap(button)
    :keys => {
      for _ in 0..10 {
        if not tab.is_focused(button) { tab.press("tab") }
      }

      tab.press("enter")
    }
  }
}

test "the order that's agreed is the one on the screen, however the rows were moved" {
  set_time_limit(120s)
  (screen, opener, button) = each(
    ("People", "Change the order", "Agree this order"),
    ("Music", "Reorder", "Keep this order"),
  )
  agreeing = each(Agreeing.all)
  tab = open_blank_tab()
  tab.add_touch_screen()
  tab.visit("/")
  tab.click(screen)
  for moving in Moving.all {
    before = tab.texts(css(".items b"))
    tab.click(opener)
    moving.carry_out(tab, before)
    wait(1s)
    tops = Map.of(before, name => (name, tab.bounding_box("Move {name}").y.to_int_clamped()))
    shown = before.sorted_by(name => tops.get(name) else 0)
    expect (shown == before) == (moving == :put_back)
    agreeing.carry_out(tab, button)
    expect tab.count(css("dialog")) == 0 and tab.texts(css(".items b")) == shown
    wait(1s)
  }
}
