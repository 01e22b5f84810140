import test_tabs
import ./page_helpers { cards_after, heading, opened_from, started, steps_done }

with test_tabs

// Version 4 of the page wrote this, byte for byte, after the clicks in the first test.
const paused_search: Str = embed "saves/macropad_with_a_paused_search.json"

test "the page saves the same text as before for the same clicks" {
  set_time_limit(240s)
  tab = started("Macropad")
  for label in [
    "Done", "Done", "Finished all the diodes", "The rest respond", "Continue",
    "Finished all the sockets", "The rest respond", "Continue", "Finished all the switches",
  ] {
    tab.click(label)
  }

  for _ in 0..3 { _ = cards_after(tab, ["S"]) }
  for label in ["The rest respond", "Continue"] { tab.click(label) }
  expect tab.stored(:local, "build") == paused_search
}

test "a build that was saved with a switch off opens there, and its search resumes" {
  set_time_limit(120s)
  tab = opened_from(paused_search)
  expect heading(tab) == "Press in the switch for “S”" and steps_done(tab) == "42 of 44 steps done"
  tab.click("Done")
  expect cards_after(tab, ["S"]) == ["Reseat the switch for “S”"]
  expect cards_after(tab, ["S"]) == ["Take off the switch for “S”", "Replace the socket for “S”"]
}
