import ./calendar { Calendar }
import ./figures

test "a sentence can wrap between its words, its dates and its figures" {
  expect phrases("Halt on Tue 3 Aug, at 1.91 m, in the Pit 12 fill by Thu 12 Aug.").join("|")
    == "Halt|on|Tue 3 Aug,|at|1.91 m,|in|the|Pit|12|fill|by|Thu 12 Aug."
  expect phrases("6 + 2 + 1 take 1 dry day").join("|") == "6 + 2 + 1|take|1 dry day"
  expect phrases("1,000 trays") == ["1,000 trays"]
}

test "each kind of figure, and any date, is kept whole" (calendar: Calendar, day: u8, amount: u16) {
  for figure in [
    calendar.name_of(Int(day) + 1),
    figures.meters(amount),
    figures.sides(amount, 650),
    figures.area(amount),
    figures.loose_volume(amount),
    figures.trays(amount),
    figures.days(amount),
  ] {
    expect phrases("of {figure}, or {figure}.") == ["of", "{figure},", "or", "{figure}."]
  }
}

test "nothing is lost from a layer's name, whatever it holds" (name: Text) {
  expect phrases(name).join(" ") == name
}
