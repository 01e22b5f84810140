import json
import test_tabs { BrowserTab, css, open_tab }
import ./helpers
import ./journal { Journal }
import ./layouts { Layout }
import ./parts { Part }
import ./session { Saved }
import ./steps { Step }

pub const turn_over = "Turn the board over, like a page"

// Opens the page on a saved build that has reached this step without a fault.
pub fn resumed(layout: Layout, step: Step) -> BrowserTab {
  opened(helpers.journal_up_to(layout, step))
}

pub fn opened(log: Journal) -> BrowserTab { opened_from(json.encode(Saved { journal: log })) }

pub fn opened_from(saved: Str) -> BrowserTab {
  tab = open_tab("/")
  tab.store(:local, "build", saved)
  tab.reload()
  tab
}

pub fn started(layout: Str, ticks: [Str] = []) -> BrowserTab {
  tab = open_tab("/")
  tab.click(css("label", showing: layout))
  for box in ticks { tab.click(box) }
  tab.click("Start building")
  tab
}

pub fn heading(tab: BrowserTab) -> Text { tab.texts(css("h1")).join(" and ") }

// Where the rings are on the side that's facing up.
pub fn ring_centers(tab: BrowserTab, layer: Str = "ring") -> List<Text> {
  List.filled_by(tab.count(css(".up .{layer}")), i => {
    shape = ".up .rings > g:nth-child({i + 1}) .{layer}"
    if measure(tab, shape, "width") is some(width) {
      ["x", "y"].map(name => "{(measure(tab, shape, name) else 0) + width / 2}").join(",")
    } else {
      ["cx", "cy"].map(name => tab.attribute(css(shape), name) else "?").join(",")
    }
  })
}

fn measure(tab: BrowserTab, shape: Str, name: Str) -> Int? {
  (try tab.attribute(css(shape), name)).to_int()
}

pub fn advice(tab: BrowserTab) -> Text { tab.texts(css(".advice")).join(" and ") }

// How many keys a checkpoint's card calls working, dead and to try.
pub fn key_counts(tab: BrowserTab) -> List<Text> { tab.texts(css(".words .eyebrow")) }

// The plan's count of steps.
pub fn steps_done(tab: BrowserTab) -> Text { tab.texts(css(".tally")).join(" and ") }

// The last card's count of keys, checkpoints and repairs.
pub fn totals(tab: BrowserTab) -> Text { tab.texts(css(".finish .eyebrow")).join(" and ") }

pub fn likely_causes(tab: BrowserTab) -> List<Text> { tab.texts(css(".findings li")) }

// Marks these keys as dead at a checkpoint, and all the others as working.
pub fn mark_dead(tab: BrowserTab, legends: [Str]) {
  tab.click("The rest respond")
  for legend in legends {
    tab.click(css(".up [aria-label='{legend}, responds']"))
    if not tab.is_disabled("The rest respond") { tab.click("The rest respond") }
  }
}

// Marks just these keys dead, and presses Done until the next checkpoint. Returns the cards it saw.
pub fn cards_after(tab: BrowserTab, dead: [Str]) -> List<Text> {
  mark_dead(tab, dead)
  tab.click(if dead.is_empty() { "Continue" } else { "Start repairs" })
  var cards = List<Text>()
  while tab.is_visible("Done") {
    cards.push(heading(tab))
    tab.click("Done")
  }

  cards
}

// Opens on the first repair, after just these keys were dead at a part's checkpoint.
pub fn repairing(layout: Layout, part: Part, legends: [Text]) -> BrowserTab {
  dead = layout.keys().filter(key => legends.has(key.legend)).map(key => key.at)
  opened(helpers.journal_at_repair(layout, part, dead))
}

// The steps of the plan's current chapter of repairs.
pub fn repairs(tab: BrowserTab) -> List<Text> { tab.texts(css(".repairs li")) }
