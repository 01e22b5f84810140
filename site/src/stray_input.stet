// A press often changes what's under the pointer or has the focus. These keep the rest of a double
// click, or a key that's held down, from answering a card that hasn't been read yet.

// For a button that gives a verdict, such as "It's fine". Each verdict takes a look at the board,
// so only the first of a run of quick clicks is meant. A press by keyboard has a count of 0.
pub fn is_first_click(click: PointerEvent) -> Bool { click.click_count < 2 }

// For the buttons that tick off work, which drop just the second click. Someone who has worked
// ahead may click Done again and again to catch up, and the browser counts all that as one run, so
// `is_first_click` would drop every click until they paused.
pub fn is_second_click(click: PointerEvent) -> Bool { click.click_count == 2 }

// A held Enter would press each button that gets the focus.
pub fn ignore_repeat(event: KeyEvent) {
  if event.repeat { event.prevent_default() }
}
