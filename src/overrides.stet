// Values from the command line that replace a file's parameters, so one file makes many boxes.
import ./fraction { Fraction }
import ./syntax { Declaration }

pub data Override { name: Text, value: Fraction }

pub data BadOverride { message: Text }

// Reads each NAME=NUMBER.
pub fn parse(texts: [Text]) -> List<Override> {
  var overrides = List<Override>()
  for text in texts {
    (name, digits) = text.cut('=')
    value = Fraction.parse(digits else "") else fail BadOverride {
      message: "expected a name and a number, as in width=52.5, but got '{text}'",
    }

    if overrides.any(earlier => earlier.name == name) {
      fail BadOverride { message: "'{name}' is set twice" }
    }

    overrides.push(Override { name, value })
  }

  overrides
}

// A misspelled name is refused, or the box would be cut at its default size.
pub fn apply(overrides: [Override], edit declarations: [Declaration]) {
  var parameters = List<Text>()
  for edit declaration in declarations {
    :value(value) = edit declaration else continue
    if value.kind is not :parameter { continue }

    parameters.push(value.name.text)
    if overrides.first_where(each_one => each_one.name == value.name.text) is some(chosen) {
      value.formula.expression = :number(chosen.value)
    }
  }

  if overrides.first_where(each_one => not parameters.has(each_one.name)) is some(unknown) {
    known = if parameters.is_empty() { "none" } else { parameters.join(", ") }
    fail BadOverride { message: "'{unknown.name}' isn't a parameter; the file has {known}" }
  }
}
