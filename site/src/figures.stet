// How the model's small units are written for people.
import ./works { parts_in_one }

pub fn meters(cm: Int) -> Text { "{cm / 100}.{(cm % 100).zero_pad(2)} m" }

// Writes `amount / per_unit` with no more decimals than it needs.
pub fn plain(amount: Int, per_unit: Int) -> Text {
  var text = (F64(amount) / F64(per_unit)).to_fixed(3)
  while text.ends_with("0") { text.truncate(text.size - 1) }
  text.strip_suffix(".") else text
}

pub fn sides(length: Int, width: Int) -> Text { "{plain(length, 100)} × {plain(width, 100)} m" }

fn count_tenths(amount: Int, tenth: Int) -> Int {
  require amount >= 0 and tenth > 0

  // Only nothing reads as nothing, and anything from a tenth up goes to the nearest.
  claim (result == 0) == (amount == 0)
  claim if amount < tenth { 0 <= result <= 1 } else { 2 * (result * tenth - amount).abs() <= tenth }

  if 0 < amount < tenth { 1 } else { (amount + tenth / 2) / tenth }
}

fn to_tenths(amount: Int, per_unit: Int) -> Text {
  tenths = count_tenths(amount, per_unit / 10)
  "{tenths / 10}.{tenths % 10}"
}

pub fn area(square_cm: Int) -> Text { "{to_tenths(square_cm, 10_000)} m²" }

// In whole square meters, with no unit.
pub fn rough_area(square_cm: Int) -> Text {
  if square_cm < 10_000 { "<1" } else { "{(square_cm + 5000) / 10_000}" }
}

// A volume with no unit.
pub fn cubic_meters(liters: Int) -> Text { to_tenths(liters, 1000) }

pub fn volume(liters: Int) -> Text { "{cubic_meters(liters)} m³" }

pub fn loose_volume(centiliters: Int) -> Text { "{to_tenths(centiliters, 100_000)} m³" }

// Rounds loosened soil to the tenth of a cubic meter that's printed.
pub fn to_printed(centiliters: Int) -> Int { count_tenths(centiliters, 10_000) * 10_000 }

// A tray that's partly full still counts, so that a backlog never reads as none.
pub fn whole_trays(parts: Int) -> Int { parts.ceil_div(parts_in_one) }

pub fn trays(parts: Int) -> Text { whole_trays(parts).with_noun("tray", "trays") }

pub fn days(count: Int) -> Text { count.with_noun("day", "days") }

pub fn shortened(name: Str, most: Size) -> Text {
  if name.char_count() <= most { return name }

  var kept = ""
  for char in name.chars {
    if kept.char_count() < most - 1 { kept.push_char(char) }
  }

  "{kept.trim()}…"
}

expect shortened("Löss", 4) == "Löss" and shortened("Lösslehm", 5) == "Löss…"
expect meters(5) == "0.05 m" and sides(1000, 650) == "10 × 6.5 m" and plain(0, 10) == "0"
expect volume(14_449) == "14.4 m³" and volume(14_450) == "14.5 m³"
expect trays(0) == "0 trays" and trays(1) == "1 tray" and trays(10_001) == "2 trays"
