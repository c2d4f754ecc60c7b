import test_tabs { BrowserTab, open_tab }

pub fn open_trench(length: Int, width: Int) -> BrowserTab {
  tab = open_tab("/")
  tab.type("Length", "{length}")
  tab.type("Width", "{width}")
  tab
}

pub fn open_halted(length: Int, width: Int) -> BrowserTab {
  tab = open_trench(length, width)
  tab.type("If time runs out", "Call a halt")
  tab
}

pub fn hire_machine(tab: BrowserTab, rate: Str) {
  tab.type("A hired machine backfills", rate)
  tab.press("enter")
}
