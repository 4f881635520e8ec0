// What a screen shows, for scenes.
import test_tabs { BrowserTab, css }

pub fn column(tab: BrowserTab, number: Int) -> List<Text> {
  tab.texts(css("tbody td:nth-child({number})"))
}

// The letters of each tile in one reading, and then the meanings.
pub fn tiles(tab: BrowserTab, label: Str = "Reading") -> (List<Text>, List<Text>) {
  (tab.texts(css("[aria-label='{label}'] code")), tab.texts(css("[aria-label='{label}'] a")))
}
