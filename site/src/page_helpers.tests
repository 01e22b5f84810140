import json
import test_tabs { BrowserTab, css, open_tab }
import ./helpers
import ./journal { Journal }
import ./layouts { Layout }
import ./parts { Part }
import ./session { Saved }
import ./steps { Step }

// Opens the page on a saved build that has reached this step without a fault.
pub fn resumed(layout: Layout, step: Step) -> BrowserTab {
  opened(helpers.journal_up_to(layout, step))
}

pub fn opened(log: Journal) -> BrowserTab { opened_from(json.encode(Saved { journal: log })) }

pub fn opened_from(saved: Str) -> BrowserTab {
  tab = open_tab("/")
  tab.store(:local, "build", saved)
  tab.reload()
  tab
}

pub fn started(layout: Str, ticks: [Str] = []) -> BrowserTab {
  tab = open_tab("/")
  tab.click(css("label", showing: layout))
  for box in ticks { tab.click(box) }
  tab.click("Start building")
  tab
}

pub fn heading(tab: BrowserTab) -> Text { tab.texts(css("h1")).join(" and ") }

// Where the rings are on the side that's facing up.
pub fn ring_centers(tab: BrowserTab, layer: Str = "ring") -> List<Text> {
  List.filled_by(tab.count(css(".up .{layer}")), i => {
    shape = ".up .rings > g:nth-child({i + 1}) .{layer}"
    if measure(tab, shape, "width") is some(width) {
      ["x", "y"].map(name => "{(measure(tab, shape, name) else 0) + width / 2}").join(",")
    } else {
      ["cx", "cy"].map(name => tab.attribute(css(shape), name) else "?").join(",")
    }
  })
}

fn measure(tab: BrowserTab, shape: Str, name: Str) -> Int? {
  (try tab.attribute(css(shape), name)).to_int()
}

pub fn tally(tab: BrowserTab) -> List<Text> { tab.texts(css(".words .eyebrow")) }

pub fn causes(tab: BrowserTab) -> List<Text> { tab.texts(css(".findings li")) }

// Marks these keys as dead at a checkpoint, and all the others as working.
pub fn mark_dead(tab: BrowserTab, legends: [Str]) {
  tab.click("The rest respond")
  for legend in legends {
    tab.click(css(".up [aria-label='{legend}, responds']"))
    if not tab.is_disabled("The rest respond") { tab.click("The rest respond") }
  }
}

// Opens on the first repair, after just these keys were dead at a part's checkpoint.
pub fn repairing(layout: Layout, part: Part, legends: [Text]) -> BrowserTab {
  dead = layout.keys().filter(key => legends.has(key.legend)).map(key => key.at)
  var log = helpers.journal_up_to(layout, :checkpoint(part))
  log.entries += [:marked(layout.positions(), :responds), :marked(dead, :dead), :ended_checkpoint]
  opened(log)
}

// The steps of the plan's current chapter of repairs.
pub fn repairs(tab: BrowserTab) -> List<Text> { tab.texts(css(".repairs li")) }
