// Whom a race is for.
import ./athlete { Class, Sex }

// A blank takes anyone.
pub data Category { sex: Sex? = none, class: Class? = none }

// Follows a race's name in a heading. It's all ASCII, so a byte is a column.
pub fn Category.suffix(self) -> Text {
  var words = List<Text>()
  if @sex is some(sex) { words.push("{sex}s") }
  if @class is some(class) { words.push("Class {class}") }
  if words.is_empty() { "" } else { " ({words.join(", ")})" }
}

expect Category { sex: :girl, class: 2 }.suffix() == " (girls, Class 2)"

expect Category { sex: :boy }.suffix() == " (boys)"
  and Category { class: 4 }.suffix() == " (Class 4)"

expect Category {}.suffix() == ""
