// Each range is written once, in its type, where the fields, the sliders and Plate III read it.
import fields { Fields }

// Both ends are in the range.
pub data Limits { low: Int, high: Int }

// Call this in a constant, so that a type with no such range stops the build and not the page.
pub fn limits_of<T: Fields>() -> Limits {
  :checked(_, some(rule)) = fields.shape<T>() else panic("the type has no rule")
  Limits {
    low: rule.range?.low else panic("the type has no lowest value"),
    high: rule.range?.high else panic("the type has no highest value"),
  }
}
