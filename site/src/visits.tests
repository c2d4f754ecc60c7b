import test_tabs { BrowserTab, open_blank_tab, open_tab }

pub const number_fields: List<Text> = [
  "Thickness of Topsoil", "Pace of Topsoil", "Finds of Topsoil", "Records of Topsoil",
  "Loosening of Topsoil", "Tallest wall", "Width of a step", "Least room to dig in",
  "One recorder finishes", "The floor needs", "One washer cleans", "Places at the wash tubs",
  "One person backfills", "A hired machine backfills", "Working days", "Days lost",
]

pub fn open_trench(length: Int, width: Int) -> BrowserTab {
  tab = open_tab("/")
  tab.type("Length", "{length}")
  tab.type("Width", "{width}")
  tab
}

pub fn open_halted(length: Int, width: Int) -> BrowserTab {
  tab = open_trench(length, width)
  tab.type("If time runs out", "Call a halt")
  tab
}

pub fn hire_machine(tab: BrowserTab, rate: Str) {
  tab.type("A hired machine backfills", rate)
  tab.press("enter")
}

pub fn open_phone() -> BrowserTab {
  tab = open_blank_tab()
  tab.add_touch_screen()
  tab.resize(390, 800)
  tab.visit("/")
  tab
}
