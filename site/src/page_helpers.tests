import test_tabs { BrowserTab, css, open_tab }

pub fn started(layout: Str) -> BrowserTab {
  tab = open_tab("/")
  tab.click(css("label", showing: layout))
  tab.click("Start building")
  tab
}

pub fn heading(tab: BrowserTab) -> Text { tab.texts(css("h1")).join(" and ") }

// Where the rings are on the side that's facing up.
pub fn ring_centers(tab: BrowserTab) -> List<Text> {
  List.filled_by(tab.count(css(".up .ring")), i => {
    ring = css(".up .rings > g:nth-child({i + 1}) .ring")
    ["cx", "cy"].map(name => tab.attribute(ring, name) else "?").join(",")
  })
}
