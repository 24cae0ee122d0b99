// Where the page keeps its request, for tests that read it or put another in its place.
import json
import test_tabs { BrowserTab, TabStorageArea, open_blank_tab }
import ./rules/request { Request }

const key = "request"
pub const current_area = TabStorageArea.unsent

// Earlier versions of the page saved here.
pub const earlier_area = TabStorageArea.local

pub fn saved_text(tab: BrowserTab, area: TabStorageArea = current_area) -> Text? {
  tab.stored(area, key)
}

// Saves as another tab would. If it isn't heard, this tab goes on as if it hadn't happened yet.
pub fn save_text(
  tab: BrowserTab,
  text: Str?,
  is_heard: Bool = true,
  area: TabStorageArea = current_area,
) {
  tab.store(area, key, text, is_heard: is_heard)
}

pub fn save(tab: BrowserTab, request: Request, is_heard: Bool = true) {
  save_text(tab, json.encode(request), is_heard: is_heard)
}

pub fn open_saved_text(
  text: Str,
  zone: Str = "UTC",
  area: TabStorageArea = current_area,
) -> BrowserTab {
  tab = open_blank_tab()
  tab.set_time_zone(zone)
  tab.visit("/")
  save_text(tab, text, area: area)
  tab.reload()
  tab
}
