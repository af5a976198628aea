// What the page tests share.
import json
import test_tabs { BrowserTab, css, open_blank_tab, open_tab }
import ./rules/game { Game }
import ./rules/save { Save }

pub fn cast_on(pattern: Str) -> BrowserTab {
  tab = open_tab("/")
  tab.click(pattern)
  tab.click("Cast on six stitches")
  tab
}

// The buttons, the yarn and the speed.
pub fn purse(tab: BrowserTab) -> List<Text> { tab.texts(css(".purse dd")) }

// A card's heading, its lines and its figures.
pub fn card(tab: BrowserTab, id: Str) -> List<Text> { tab.texts(css("#{id} :is(h2, p, dd)")) }

pub fn toasts_in(tab: BrowserTab) -> List<Text> {
  tab.texts(css(".toast")).map(text => text.replace("×", "").trim())
}

pub fn later_rounds(tab: BrowserTab) -> List<Text> { tab.texts(css("#later-rounds li")) }

// The save is dated far enough ahead that none of its time has gone when it's opened.
pub fn as_saved(game: Game) -> Text {
  json.encode(Save { game, played_until: Moment.from_ms(4_000_000_000_000) })
}

pub fn open_stored(text: Str) -> BrowserTab {
  tab = open_blank_tab()
  tab.store(:local, "ruffle", text)
  tab.visit("/")
  tab
}

pub fn open_saved(game: Game) -> BrowserTab { open_stored(as_saved(game)) }

pub fn saved_in(tab: BrowserTab) -> Save {
  text = tab.stored(:local, "ruffle") else panic("nothing was saved")
  json.try_decode<Save>(text) else panic("the save can't be read")
}
