// What the page tests share.
import test_tabs { BrowserTab, css, open_blank_tab }

// The canvas is slow to paint without a GPU, so these tabs get just one frame a second.
pub fn open_game() -> BrowserTab {
  tab = open_blank_tab()
  tab.set_frame_rate(1)
  tab.visit("/")
  tab
}

pub fn cast_on(pattern: Str) -> BrowserTab {
  tab = open_game()
  tab.click(pattern)
  tab.click("Cast on six stitches")
  tab
}

// The buttons, the yarn and the speed.
pub fn purse(tab: BrowserTab) -> List<Text> { tab.texts(css(".purse dd")) }

// A card's heading, its lines and its figures.
pub fn card(tab: BrowserTab, id: Str) -> List<Text> { tab.texts(css("#{id} :is(h2, p, dd)")) }
