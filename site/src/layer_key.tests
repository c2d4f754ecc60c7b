import test_tabs { BrowserTab, css, open_tab, role }
import ./shown
import ./visits { enter, open_halted, open_trench }

with test_tabs

fn lit_days(tab: BrowserTab, chart: Str) -> List<Int> {
  List
    .filled_by(30, at => at + 1)
    .filter(day => tab.count(css(".chart-{chart} .lit[x=\"{day - 1}\"]")) == 1)
}

fn seven_weeks_with_yard(thickness: Int) -> BrowserTab {
  tab = open_tab("/")
  tab.type("Weeks", "7")
  enter(tab, "Thickness of Iron Age yard", "{thickness}")
  tab
}

// Each centimeter of the yard is 80 liters. Its three days and the two spare ones can dig 13.5 m³,
// which is 73 cm more than its 7.6 m³. Those 40.3 sheets would need a sixth day, and 71 cm gives
// 39.8.
test "the key gives each layer's volume, days and margin" {
  tab = open_tab("/")
  expect shown.key_column(tab, "To dig")
    == ["14.4 m³", "24.0 m³", "22.8 m³", "12.0 m³", "7.2 m³", "7.6 m³"]
  expect shown.key_column(tab, "Days") == ["2", "3", "2", "4", "4", "3"]
  expect tab.texts(css(".thicker"))[5] == "+71 cm, then time runs out"
  tab.type("Weeks", "12")
  expect tab.texts(css(".thicker"))[5] == "+100 cm, then the sides meet"
  tab.type("Weeks", "5")
  expect tab.texts(css(".thicker")).all(text => text == "no margin")
}

test "the key says when a margin ends only at the model's limit" {
  tab = open_tab("/")
  tab.type("Weeks", "12")
  tab.type("Width", "200")
  enter(tab, "Width of a step", "0")
  expect tab.texts(css(".thicker"))[0] == "+270 cm, to the model's limit"
}

test "the first plan has both margins for every layer, and no warning" {
  tab = open_tab("/")
  expect tab.texts(css(".layer-key th"))[3..] == ["Could be thinner by", "Could be thicker by"]
  expect tab.texts(css("td:nth-child(4) .thinner")) == List.filled(6, "19 cm, then time runs out")
  expect tab.texts(css("td:nth-child(5) .thicker")).map(text => text.cut(',').0)
    == ["+100 cm", "+100 cm", "+100 cm", "+100 cm", "+35 cm", "+71 cm"]
  expect tab.count(css(".shrinkage")) == 0
  expect tab.has_text(css(".layer-key ~ .hint"), "lifts those under it into broader steps")
}

test "the advised trench is late with 3 cm less topsoil, and the key says so" {
  tab = open_trench(700, 700)
  expect tab.texts(css(".thinner"))
    == [2, 2, 16, 19, 19, 19].map(less => "{less} cm, then time runs out")
  enter(tab, "Thickness of Topsoil", "28")
  expect shown.answer(tab).contains("Yes")
  expect tab.texts(css(".thinner"))[0] == "0 cm, then time runs out"
  enter(tab, "Thickness of Topsoil", "27")
  expect shown.answer(tab) == "Not in time: 1 day over."
}

test "with time in hand, a layer can be as thin as the model allows" {
  tab = seven_weeks_with_yard(25)
  expect tab.texts(css(".thinner"))
    == [25, 45, 50, 45, 25, 20].map(less => "{less} cm, to the model's limit")
  enter(tab, "Thickness of Iron Age yard", "5")
  expect tab.texts(css(".thinner"))[5] == "0 cm, to the model's limit"
}

test "the advised trench's widest margins warn that the floor shrinks" {
  tab = open_trench(700, 700)
  expect tab.texts(css(".thicker"))[..3] == List.filled(3, "+220 cm, then the sides meet")
  expect tab.texts(css("tr:nth-child(-n + 3) .shrinkage"))
    == List.filled(3, "Floor shrinks to 1.0 m² at +101 cm")
  expect tab.count(css(".shrinkage")) == 3
}

test "a floor at the foot of a wall shrinks with the first centimeter" {
  tab = seven_weeks_with_yard(25)
  expect shown.floor(tab).value == "24.0 m²"
  expect tab.texts(css(".thicker")) == List.filled(6, "+120 cm, then the sides meet")
  expect tab.texts(css(".shrinkage")) == List.filled(6, "Floor shrinks to 8.0 m² at +1 cm")
  enter(tab, "Thickness of Iron Age yard", "5")
  expect tab.texts(css(".thicker"))[5] == "+140 cm, then the sides meet"
  expect tab.texts(css(".shrinkage"))[5] == "Floor shrinks to 8.0 m² at +21 cm"
}

test "both margins and every warning can be read with no scrolling sideways" {
  set_time_limit(120s)
  tab = open_trench(700, 700)
  for width in [360, 390, 560, 900, 1200] {
    tab.resize(width, 800)
    expect not tab.overflows_horizontally(css("html, .layer-key, .layer-key :is(div, th, td)"))
    boxes = tab.bounding_boxes(css(".thinner, .thicker, .shrinkage"))
    expect boxes.size == 15 and boxes.all(box => box.x >= 0.0 and box.x + box.width <= F64(width))
  }
}

test "a layer's days stand well apart from its thinner margin" {
  set_time_limit(120s)
  tab = open_trench(700, 700)
  for width in [390, 560, 900, 1200, 1600] {
    tab.resize(width, 800)
    days = tab.bounding_boxes(css(".layer-key .days"))[0]
    thinner = tab.bounding_boxes(css(".thinner"))[0]
    expect thinner.x - (days.x + days.width) >= 22.0 or thinner.y >= days.y + days.height
  }
}

test "a plan that's late or too narrow has neither margin, and no warning" {
  (length, width, answer) =
    each((1100, 700, "Not in time: 18 days over."), (800, 400, "No. The sides close in."))
  tab = open_trench(length, width)
  expect shown.answer(tab) == answer
  expect tab.texts(css(".layer-key td:nth-child(n + 4)")) == List.filled(12, "no margin")
}

test "choosing a layer lights up its days in every chart, but not the rain between them" {
  tab = open_tab("/")
  tab.click(role(:button, "Roman midden"))
  tab.hover(css("h1"))
  for chart in ["depth", "spoil", "trays", "crew"] { expect lit_days(tab, chart) == [8, 9, 10, 14] }
  expect tab.texts(css(".stratum:not(.dimmed) .name")) == ["Roman midden"]
  tab.click(role(:button, "Roman midden"))
  tab.hover(css("h1"))
  expect tab.count(css(".lit")) == 0
}

test "pointing at the section lights a layer for the moment, and a click keeps it lit" {
  tab = open_tab("/")
  tab.click(css(".stratum.soil-loam .name"))
  tab.hover(css(".stratum.soil-burnt .name"))
  expect lit_days(tab, "trays") == [15, 16, 17, 18]
  tab.hover(css("h1"))
  expect lit_days(tab, "trays") == [1, 2]
}

// The plan is followed for 60 days, of which 3 are wet.
test "the key doesn't pass off an unfinished layer's days as all that it needs" {
  tab = open_tab("/")
  tab.type("Diggers", each("0", "8"))
  expect shown.key_column(tab, "Days")[..2] == ["over 57", "not begun"]
}

test "a layer that's removed from under the pointer doesn't keep others from being lit" {
  tab = open_tab("/")
  tab.click("Add a layer")
  tab.focus("Undo")
  tab.hover(css(".stratum.soil-sand .name"))
  tab.press("enter")
  tab.press_in(role(:button, "Topsoil"), "enter")
  expect lit_days(tab, "depth") == [1, 2]
}

test "wherever the pointer was left, the keyboard lights just the layer that it chooses" {
  set_time_limit(120s)
  resting_on = each(css(".stratum.soil-clay .name"), role(:button, "Iron Age yard"))
  tab = open_tab("/")
  tab.type("Weeks", "1")
  tab.hover(resting_on)
  if each(false, true) {
    // The new layer has the removed one's id.
    for button in ["Remove Iron Age yard", "Add a layer"] { tab.press_in(button, "enter") }
    expect tab.count(css(".lit")) == 0
  }

  for name in ["Topsoil", "Flood silt"] {
    tab.press_in(role(:button, name), "enter")
    expect tab.texts(css(".stratum:not(.dimmed) .name")) == [name]
  }

  tab.press("enter")
  expect tab.count(css(".lit")) == 0
}

test "the key counts a halted season's days, and what it digs of its last layer" {
  tab = open_halted(1100, 700)
  expect tab.texts(css(".layer-key .days")) == ["2", "5", "4", "7", "2", "not reached"]
  expect shown.key_column(tab, "To dig")[3..] == ["22.5 m³", "3.0 of 13.5 m³ dug", "15.5 m³"]
  expect tab.texts(css(".layer-key td:nth-child(n + 4)")) == List.filled(12, "no margin")
  tab.type("Diggers", "8")
  expect tab.texts(css(".layer-key .days")) == List.filled(6, "not reached")
}

test "a halted season's key needs no scrolling sideways" {
  set_time_limit(120s)
  tab = open_halted(2000, 1200)
  for width in [360, 390, 560, 900, 1200] {
    tab.resize(width, 800)
    expect not tab.overflows_horizontally(css("html, .layer-key, .layer-key :is(div, th, td)"))
  }
}

// The halt is on day 19, Thu 29 Jul, and the lone recorder goes on to day 24, Thu 5 Aug.
test "a layer's lit days take in its recording after a halt, and one that isn't reached has none" {
  tab = open_halted(800, 600)
  tab.type("Diggers", "7")
  tab.click(role(:button, "Burnt daub"))
  expect lit_days(tab, "depth") == [17, 18, 19, 20, 21, 22, 23, 24]
  tab.click(role(:button, "Iron Age yard"))
  expect tab.count(css(".charts .lit")) == 0
}
