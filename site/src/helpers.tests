// What the page's tests share. rules/helpers.tests has what needs no page.
import json { Json }
import test_tabs { BrowserTab, css, open_blank_tab }
import ./rules/garden { Garden }

// These are written out, so that a test fails if the page changes the key or the form of its save.
pub const save_key = "flytrap-garden"

pub fn save_of(sill_json: Str) -> Text { `{"garden":` + sill_json + "}" }

pub fn stored_save(tab: BrowserTab) -> Text? { tab.stored(:unsent, save_key) }

data StoredSave is Json { garden: Garden }

pub fn saved_sill(tab: BrowserTab) -> Garden {
  json.decode<StoredSave>(stored_save(tab) else "").garden
}

// Opens the page with this text as its save, in a blank tab that may have been set up first. It
// takes two loads, since a test can only store in :unsent once the page is open.
pub fn load_save(tab: BrowserTab, save: Str) {
  tab.visit("/")
  tab.store(:unsent, save_key, save, is_heard: false)
  tab.reload()
}

pub fn open_save(save: Str) -> BrowserTab {
  tab = open_blank_tab()
  load_save(tab, save)
  tab
}

pub fn open_with(sill: Garden) -> BrowserTab { open_save(save_of(json.encode(sill))) }

pub fn click_all(tab: BrowserTab, labels: [Str]) {
  for label in labels { tab.click(label) }
}

// Goes from a morning, on any screen, to the next morning's nursery.
pub fn skip_day(tab: BrowserTab) {
  click_all(tab, ["Sill", "Open the window", "Skip to night", "Go to the nursery"])
}

// In microcoulombs, for the leaf that's under the lens.
pub fn charge(tab: BrowserTab) -> F64 {
  tab.texts(css(".charge"))[0].cut(' ').0.to_float() else panic("the charge isn't a number")
}

pub fn sleepers(tab: BrowserTab) -> List<Text> { tab.texts(css(".cold-frame h3")) }

// Each sleeper's energy, and then its snaps.
pub fn condition(tab: BrowserTab) -> List<Text> { tab.texts(css(".condition dd")) }

pub fn advice_shown(tab: BrowserTab) -> Text { tab.texts(css(".advice")).join("") }

// The name, energy and lure on a pot's card.
pub fn in_pot(tab: BrowserTab, number: Int) -> Text {
  tab.texts(css("[data-card='{number}'] :is(.name, .energy, .luring)")).join(", ")
}

pub const save_warning = "Your changes couldn't be saved on this device."

pub const unreadable_warning = "The sill that's saved in this browser can't be read. Your next move will replace it with this one."
