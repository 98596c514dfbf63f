// Reading what's been typed in a form. A number is kept as text until it's saved, since a field
// that's tied to a number loses whatever isn't yet valid when a pour is recorded.

pub data Mistake { message: Text }

pub fn filled_in(text: Str) -> Str {
  if text.is_blank() { fail Mistake { message: "Fill in every field." } }
  text.trim()
}

pub fn whole_number(text: Str) -> Int {
  digits = filled_in(text)
  digits.to_int() else fail Mistake { message: "“{digits}” isn't a whole number." }
}

pub fn whole_number_or_blank(text: Str) -> Int? {
  if text.is_blank() { none } else { whole_number(text) }
}
