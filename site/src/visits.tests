// The steps that the page tests share.
import json
import test_tabs { BrowserTab, open_blank_tab, open_tab }
import ./board { Board }
import ./plan { Plan }

const storage_key = "board"

pub const machine_rate = "A hired machine backfills"

pub const number_fields: List<Text> = [
  "Thickness of Topsoil", "Pace of Topsoil", "Finds of Topsoil", "Records of Topsoil",
  "Loosening of Topsoil", "Tallest wall", "Width of a step", "Least room to dig in",
  "One recorder finishes", "The floor needs", "One washer cleans", "Places at the wash tubs",
  "One person backfills", machine_rate, "Working days", "Days lost",
]

pub fn open_trench(length: Int, width: Int) -> BrowserTab {
  tab = open_tab("/")
  tab.type("Length", "{length}")
  tab.type("Width", "{width}")
  tab
}

pub fn open_halted(length: Int, width: Int) -> BrowserTab {
  tab = open_trench(length, width)
  tab.type("If time runs out", "Call a halt")
  tab
}

pub fn open_phone() -> BrowserTab {
  tab = open_blank_tab()
  tab.add_touch_screen()
  tab.resize(390, 800)
  tab.visit("/")
  tab
}

pub fn enter(tab: BrowserTab, label: Str, text: Str) {
  tab.type(label, text)
  tab.press("enter")
}

// Opens the first plan in a browser of the field's own, types in that field, and leaves it.
pub fn after_entering(label: Str, text: Str) -> BrowserTab {
  tab = open_tab("/", browser: label)
  tab.type(label, text)
  tab.focus("Length")
  tab
}

// Saves as another tab would. An open page takes up the plans, if it hears of them.
pub fn save_plan(tab: BrowserTab, plan: Plan, pinned: Plan? = none, is_heard: Bool = true) {
  tab.store(:local, storage_key, json.encode(Board { plan, pinned }), is_heard: is_heard)
}

// Opens the page afresh on a save that today's page may not have written.
pub fn reload_from(tab: BrowserTab, saved: Str) {
  tab.store(:local, storage_key, saved)
  tab.reload()
}

pub fn saved_text(tab: BrowserTab) -> Text? { tab.stored(:local, storage_key) }
