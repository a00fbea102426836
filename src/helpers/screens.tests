// Reading back what a tab shows.
import test_tabs { BrowserTab, css }

// The figures at the top of the board or of Loads, each followed by its caption.
pub fn figures(tab: BrowserTab) -> List<Text> { tab.texts(css(".stats dd")) }

// What the chart says of its nth day.
pub fn charted(tab: BrowserTab, nth: Int) -> Text? {
  tab.attribute(css(".plot li:nth-child({nth})"), "aria-label")
}

pub fn marks(tab: BrowserTab) -> List<Text> { tab.texts(css(".verdict .badge")) }
