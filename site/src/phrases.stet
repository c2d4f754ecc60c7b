// Text that wraps anywhere but in the middle of a figure or a date. No-break spaces wouldn't do,
// since a line that has a layer's name in it may have to wrap between any two letters.
import ./calendar { months, weekdays }

const units: List<Text> = ["m", "m²", "m³", "dry", "day", "days", "tray", "trays"]

pub view Phrases(text: Str) {
  for at, phrase in phrases(text) key at {
    if at > 0 { " " }
    if phrase.has(' ') { <span class="unbroken">{phrase}</span> } else { {phrase} }
  }
}

// Splits the text at each space that isn't inside a figure or a date.
fn phrases(text: Str) -> List<Text> {
  var found = List<Text>(), before = ""
  for word in text.split(' ') {
    if belong_together(before, word.strip_suffix(",") else word.strip_suffix(".") else word) {
      found[found.size - 1].add(" {word}")
    } else {
      found.push(word)
    }

    before = word
  }

  found
}

fn belong_together(word: Str, next: Str) -> Bool {
  if is_number(word) {
    return units.has(next) or months.has(next) or next is "×" | "+"
  }

  if is_number(next) {
    return word is "×" | "+" or weekdays.any(day => day.first_bytes(3) == word)
  }

  word == "dry" and next is "day" | "days"
}

fn is_number(word: Str) -> Bool { word.replace(",", "").to_float() is not none }
