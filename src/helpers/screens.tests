// Reaching a screen, and reading back what it shows.
import test_tabs { BrowserTab, css }
import server/scenarios { TestClient, wait }

pub fn open_tick_projects(editor: TestClient, circumstance: Str) -> BrowserTab {
  tab = editor.open_tab("/circumstances")
  tab.click("Change {circumstance}")
  tab.click("Tick projects")
  tab
}

pub fn dividers_shown(tab: BrowserTab) -> List<Text> { tab.texts(css(".divider h3")) }

// Each risk's claim, with its reasons and their marks.
pub fn risks_shown(tab: BrowserTab) -> List<Text> {
  claims = tab.texts(css(".risk h3"))
  List.filled_by(claims.size, i => {
    reasons: Text = ".risk:nth-of-type({i + 1}) .reasons"
    "{claims[i]}: {tab.texts(css("{reasons} b, {reasons} .badge")).join(", ")}"
  })
}

// The plan's count and then what's under each risk, once the page has caught up.
pub fn answers_shown(tab: BrowserTab) -> List<Text> {
  wait(20s)
  tab.texts(css(".tally, .risk .answer p:not(.eyebrow)"))
}

// A lesson's history, with the newest first.
pub fn history_shown(tab: BrowserTab) -> List<Text> { tab.texts(css(".history li > div")) }

// The rows under "Side by side".
pub fn comparisons_shown(tab: BrowserTab) -> List<Text> {
  tab.texts(css("tbody tr > *")).chunks(4).list().map(cells => cells.join(" | "))
}
