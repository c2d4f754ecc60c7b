// What the page shows, by name, so that no test has to count its way to a figure.
import test_tabs { BrowserTab, css }

fn only_text(tab: BrowserTab, selector: Str) -> Text {
  [text] = tab.texts(css(selector)) else panic("just one element should match {selector}")
  text
}

// The headline's three sentences: whether the plan fits, how its season ends, and any advice.
pub fn answer(tab: BrowserTab) -> Text { only_text(tab, ".verdict h2") }

pub fn reason(tab: BrowserTab) -> Text { only_text(tab, ".verdict p:not(.remedy)") }

pub fn remedy(tab: BrowserTab) -> Text? {
  if tab.count(css(".verdict .remedy")) == 0 { none } else { only_text(tab, ".verdict .remedy") }
}

// One of the three figures that go with them.
pub data Figure { heading: Text, value: Text, note: Text }

fn figure(tab: BrowserTab, place: Str) -> Figure {
  Figure {
    heading: only_text(tab, ".verdict dl > {place} dt"),
    value: only_text(tab, ".verdict dl > {place} dd:not(.note)"),
    note: only_text(tab, ".verdict dl > {place} .note"),
  }
}

pub fn floor(tab: BrowserTab) -> Figure { figure(tab, ":first-child") }

pub fn deadline(tab: BrowserTab) -> Figure { figure(tab, ".deadline") }

pub fn unwashed(tab: BrowserTab) -> Figure { figure(tab, ":last-child") }

// The selector for a table's cells under a heading.
fn cells_under(tab: BrowserTab, table: Str, heading: Str) -> Text {
  at = tab.texts(css("{table} th")).find_where(text => text == heading)
    else panic("no column is headed {heading}")
  "{table} td:nth-child({at + 1})"
}

// A column of the key, from the top layer down.
pub fn key_column(tab: BrowserTab, heading: Str) -> List<Text> {
  tab.texts(css(cells_under(tab, ".layer-key", heading)))
}

pub fn in_key(tab: BrowserTab, layer: Str, heading: Str) -> Text {
  row = key_column(tab, "Layer").find_where(name => name == layer)
    else panic("the key has no {layer}")
  key_column(tab, heading)[row]
}

// A column of the comparison, which has this plan and then the pinned one.
pub fn compared(tab: BrowserTab, heading: Str) -> List<Text> {
  tab.texts(css("{cells_under(tab, ".comparison", heading)} > span"))
}
