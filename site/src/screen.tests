// Ways to read the page, for the page tests. The figures that those expect were worked out apart
// from this program, by clipping the hull's outline as a polygon.
import test_tabs { BrowserTab, css }

pub fn angle_shown(tab: BrowserTab) -> List<Text> { tab.texts(css(".angle")) }
pub fn verdict(tab: BrowserTab) -> List<Text> { tab.texts(css(".verdict, .peril h2")) }

// The total weight, the draught, GM and the freeboard.
pub fn figures(tab: BrowserTab) -> List<Text> { tab.texts(css(".figures dd")) }
