import test_tabs { BrowserTab, css, open_tab }
import ./layouts { Layout }
import ./page_helpers { heading, key_counts, resumed, started }

with test_tabs

fn working(tab: BrowserTab) -> List<Text> { tab.texts(css(".up .tile-responds")) }

test "N finishes a step, F flips the drawing, and Ctrl+Z goes back" {
  tab = started("Macropad")
  tab.press("n")
  expect heading(tab) == "Solder the controller's pins"
  tab.press("f")
  expect tab.texts(css(".up .stamp")) == ["Front"]
  tab.press("ctrl+z")
  expect heading(tab) == "Seat the controller"
}

test "leaning on a key finishes only one step" {
  tab = started("Macropad")
  key = each("n", "enter")
  tab.key_down(key)
  tab.key_repeat(key)
  tab.key_up(key)
  expect heading(tab) == "Solder the controller's pins"
}

test "while the page listens, each key that types marks itself" {
  tab = resumed(:sixty, :checkpoint(:diode))
  tab.click("Mark keys as they type")
  for key in ["tab", "q", "q", ";", "enter", "space", "f2", "w"] { tab.press(key) }
  expect working(tab) == ["Tab", "Q", ";", "Enter", "Space"]
}

// What a tab presses for a legend. It can't press a numpad's keys, or those that are none here, so
// layouts.tests lists their codes.
fn press_for(legend: Str) -> Text? {
  match legend {
    "Caps" | "RShift" | "RAlt" | "RMeta" | "RCtrl" => none
    "Esc" => "escape"
    "Bksp" => "backspace"
    "Menu" => "contextmenu"
    "←" => "left"
    "↓" => "down"
    "↑" => "up"
    "→" => "right"
    else => legend.lower_ascii()
  }
}

test "typing what's on a key marks that key, and no other" {
  set_time_limit(120s)
  layout = each(Layout.macropad, Layout.ortho, Layout.sixty)
  tab = resumed(layout, :checkpoint(:diode))
  tab.click("Mark keys as they type")
  var typed = List<Text>()
  for key in layout.keys() {
    tab.press(press_for(key.legend) else continue)
    typed.push(key.legend)
    expect working(tab) == typed
  }
}

test "the kit's own typing doesn't work the page" {
  tab = resumed(:sixty, :checkpoint(:diode))
  tab.click("Q, not tried")
  for key in ["n", "f", "space"] { tab.press(key) }
  expect working(tab) == ["Q"]
  expect tab.texts(css(".up .stamp")) == ["Front"]
}

test "listening ends with the checkpoint" {
  tab = resumed(:macropad, :checkpoint(:diode))
  tab.click("Mark keys as they type")
  for letter in "qweasdzxc".chars { tab.press("{letter}") }
  tab.click("Continue")
  tab.press("n")
  expect heading(tab) == "Solder the socket for “W”"
}

test "Ctrl+Z doesn't count as a test of Z" {
  tab = resumed(:macropad, :checkpoint(:diode))
  tab.click("Mark keys as they type")
  for key in ["q", "w", "ctrl+z"] { tab.press(key) }
  expect working(tab) == ["Q"]
}

test "testing Enter or Space doesn't also pass the key that has the focus" {
  set_time_limit(120s)
  legend = each("Enter", "Space")
  tab = resumed(:ortho, :checkpoint(:diode))
  tab.click("Mark keys as they type")
  tab.press_in("Q, not tried", legend.lower_ascii())
  expect working(tab) == [legend]
}

test "after F2, Enter and Space mark the key that has the focus" {
  set_time_limit(120s)
  tab = resumed(:macropad, :checkpoint(:diode))
  tab.click("Mark keys as they type")
  tab.press("f2")
  tab.press_in("Q, not tried", "enter")
  tab.press_in("S, not tried", "space")
  expect working(tab) == ["Q", "S"]
}

test "trying the kit's Tab twice and then its Enter doesn't pass every key" {
  tab = resumed(:ortho, :checkpoint(:diode))
  for key in ["tab", "tab", "enter"] { tab.press(key) }
  expect working(tab) == []
}

const checkpoint_controls: List<Text> = [
  "Undo",
  "New build",
  "Flip",
  "Mark keys as they type",
  "The rest respond",
  "The rest are dead",
]

test "no key of the kit works the page, whichever control has the focus" {
  set_time_limit(480s)
  layout = each(Layout.macropad, Layout.ortho, Layout.sixty)
  tab = resumed(layout, :checkpoint(:diode))
  before = tab.screen()
  for control in checkpoint_controls {
    tab.focus(control)
    for key in layout.keys() {
      tab.press(press_for(key.legend) else continue)
      expect tab.is_focused(control)
    }

    expect tab.screen() == before
  }
}

test "F2 lets someone with no mouse through a checkpoint, and takes the keys away again" {
  tab = resumed(:ortho, :checkpoint(:diode))
  expect tab.is_visible("To work this page by keyboard, press F2.")
  for key in ["f2", "tab", "tab", "f2", "enter"] { tab.press(key) }
  expect tab.is_focused("The rest respond") and working(tab) == []
  for key in ["f2", "enter"] { tab.press(key) }
  tab.press_in("Continue", "enter")
  expect heading(tab) == "Solder the socket for “Tab”"
  tab.press_in("Finished all the sockets", "enter")
  for key in ["tab", "tab", "enter"] { tab.press(key) }
  expect heading(tab) == "Which keys respond?" and working(tab) == []
}

test "keys that also zoom and pan still mark themselves after a click on the board" {
  set_time_limit(120s)
  tab = resumed(:ortho, :checkpoint(:diode))
  tab.click("Mark keys as they type")
  tab.click(css(".up .stamp"))
  for key in ["=", "down", "-"] { tab.press(key) }
  expect working(tab) == ["-", "=", "↓"]
}

test "wherever the pointer has been, the kit's typing still reaches the checkpoint" {
  set_time_limit(240s)
  tab = resumed(:macropad, :checkpoint(:diode))
  tab.click("Mark keys as they type")
  for target in [
    css(".up .stamp"), "Q, not tried", "The rest are dead", "Likely causes", css("aside h2"),
    "Zoom in",
  ] {
    tab.click(target)
    expect tab.is_focused(css("#checkpoint"))
  }

  test_tabs.wait(1s)
  tab.drag("S, dead", "W, dead")
  expect tab.is_focused(css("#checkpoint"))
}

test "Ctrl+Z undoes a mark on a kit that has a Ctrl key" {
  tab = resumed(:ortho, :checkpoint(:diode))
  tab.click("Mark keys as they type")
  for key in ["q", "w", "ctrl+z"] { tab.press(key) }
  expect working(tab) == ["Q"]
}

test "a shortcut doesn't pass a Ctrl key that's marked dead" {
  tab = resumed(:ortho, :checkpoint(:diode))
  for label in ["The rest are dead", "Mark keys as they type"] { tab.click(label) }
  tab.press("ctrl+m")
  expect working(tab) == []
}

test "a modifier is only tested by a press that has nothing else in it" {
  set_time_limit(240s)
  legend = each("Ctrl", "Shift", "Alt", "Meta")
  modifier = legend.lower_ascii()
  tab = resumed(:ortho, :checkpoint(:diode))
  tab.click("Mark keys as they type")
  for partner in ["m", "f9", "click", "wheel", "focus"] {
    tab.key_down(modifier)
    match partner {
      "click" => tab.click(css("h1"))
      "wheel" => tab.scroll_by(css(".stage"), 0, 10)
      "focus" => tab.focus("Flip")
      else => tab.press(partner)
    }

    tab.key_repeat(modifier)
    tab.key_up(modifier)
    expect not working(tab).has(legend)
  }

  tab.press(modifier)
  expect working(tab).has(legend)
}

test "leaning on Enter or Space to mark a key dead doesn't go on to pass it" {
  set_time_limit(120s)
  key = each("enter", "space")
  tab = resumed(:macropad, :checkpoint(:diode))
  tab.press("f2")
  tab.press_in("Q, not tried", key)
  tab.key_down(key)
  tab.key_repeat(key)
  tab.key_up(key)
  expect tab.texts(css(".up .tile-dead")) == ["Q"]
}

test "a kit that sends a Tab, an Enter or a Space that it doesn't show can't pass its own keys" {
  set_time_limit(120s)
  tab = resumed(each(Layout.macropad, Layout.numpad), :checkpoint(:diode))
  if each(false, true) { tab.click("Mark keys as they type") }
  for key in ["tab", "tab", "enter", "tab", "tab", "space"] {
    tab.press(key)
    expect working(tab) == []
  }
}

// What moves the focus, or presses whatever has it.
const page_keys: List<Text> = [
  "tab", "shift+tab", "enter", "shift+enter", "ctrl+enter", "space", "shift+space", "ctrl+space",
]

fn expect_deaf(tab: BrowserTab, control: Str) {
  before = tab.screen()
  tab.focus(control)
  for key in page_keys {
    tab.press(key)
    expect tab.is_focused(control) and tab.screen() == before
  }
}

test "Tab, Enter and Space work nothing on any layout, whichever control has the focus" {
  set_time_limit(480s)
  tab = resumed(each(Layout.all), :checkpoint(:diode))
  for control in checkpoint_controls { expect_deaf(tab, control) }
  tab.click("The rest are dead")
  for control in ["Start repairs", "Likely causes"] { expect_deaf(tab, control) }
}

test "Tab, Enter and Space work nothing on the board" {
  set_time_limit(480s)
  tab = resumed(:macropad, :checkpoint(:diode))
  if each(false, true) { tab.click("Mark keys as they type") }
  for control in ["Q, not tried", "Board", "Zoom in"] { expect_deaf(tab, control) }
  expect tab.is_disabled("Zoom out")
}

test "Tab, Enter and Space don't answer the question about a new build until F2" {
  set_time_limit(120s)
  tab = resumed(:macropad, :checkpoint(:diode))
  tab.click("New build")
  for control in ["Discard this build", "Cancel"] { expect_deaf(tab, control) }
  for key in ["f2", "tab", "enter"] { tab.press(key) }
  expect tab.is_visible("Start building")
}

test "Enter doesn't press a key that was just clicked" {
  set_time_limit(120s)
  tab = resumed(:macropad, :checkpoint(:diode))
  tab.click("Q, not tried")
  tab.press("enter")
  expect working(tab) == ["Q"]
}

test "after F2, Tab and Enter work a small kit's checkpoint" {
  layout = each(Layout.macropad, Layout.numpad)
  tab = resumed(layout, :checkpoint(:diode))
  for key in ["f2", "tab", "tab", "enter"] { tab.press(key) }
  expect working(tab).size == layout.keys().size
}

test "away from a checkpoint, the keyboard needs no F2" {
  set_time_limit(120s)
  tab = open_tab("/")
  tab.press_in("G, responds", "enter")
  expect tab.is_visible("G, dead")
  tab.press_in("Start building", "enter")
  for key in ["escape", "space"] {
    tab.press_in("New build", "enter")
    expect tab.is_visible("Your place in this one will be lost.")
    tab.press(key)
    expect tab.is_focused("New build")
  }

  for key in ["enter", "tab", "enter"] { tab.press(key) }
  expect tab.is_visible("Start building")
}

test "the keys are still held back once the button that had the focus is disabled" {
  tab = resumed(:macropad, :checkpoint(:diode))
  tab.click("The rest respond")
  before = tab.screen()
  for key in ["shift+tab", "enter", "space"] { tab.press(key) }
  expect tab.screen() == before and not tab.is_focused("Continue")
}

test "holding Ctrl+Z, and letting go of Ctrl first, doesn't pass a Z that's marked dead" {
  set_time_limit(120s)
  tab = resumed(:macropad, :checkpoint(:diode))
  for label in ["Mark keys as they type", "Z, not tried", "Z, responds"] { tab.click(label) }
  for letter in "qweasdxc".chars { tab.press("{letter}") }
  for key in ["ctrl", "z"] { tab.key_down(key) }
  tab.key_repeat("z")
  tab.key_up("ctrl")
  tab.key_repeat("z")
  tab.key_up("z")
  tab.press("c")
  expect key_counts(tab) == ["Checkpoint · 8 working · 1 dead · 0 to try"]
  tab.press("z")
  expect key_counts(tab) == ["Checkpoint · 9 working · 0 dead · 0 to try"]
}

test "a key that went down in a shortcut marks nothing until it's pressed again" {
  set_time_limit(480s)
  modifier = each("ctrl", "meta", "alt")
  tab = resumed(:ortho, :checkpoint(:diode))
  tab.click("Mark keys as they type")
  keys = ["z", "m", "backspace", "enter", "left", "shift"]

  // Q's mark is there for Ctrl+Z to undo.
  tab.press("q")
  for key in keys {
    for (first_up, last_up) in [(modifier, key), (key, modifier)] {
      for down in [modifier, key] { tab.key_down(down) }
      tab.key_repeat(key)
      tab.key_up(first_up)
      tab.key_repeat(last_up)
      tab.key_up(last_up)
      tab.press("q")
      expect working(tab) == ["Q"]
    }
  }

  for key in keys { tab.press(key) }
  expect working(tab) == ["Q", "Bksp", "Shift", "Z", "M", "Enter", "←"]
}

test "a key that's typed with Shift marks itself, but one that's typed with Alt doesn't" {
  tab = resumed(:ortho, :checkpoint(:diode))
  tab.click("Mark keys as they type")
  for keys in ["shift+q", "alt+w"] {
    tab.press(keys)
    expect working(tab) == ["Q"]
  }

  tab.press("shift")
  expect working(tab) == ["Q", "Shift"]
  expect key_counts(tab) == ["Checkpoint · 2 working · 0 dead · 45 to try"]
}
