// Reading what's been typed in a form.

pub data Mistake { message: Text }

pub fn whole_number(text: Str) -> Int {
  if text.is_blank() { fail Mistake { message: "Fill in every field." } }
  text.trim().to_int() else fail Mistake { message: "“{text.trim()}” isn't a whole number." }
}
