// Reads what the grower has typed in one field of a form.

// A field that's left blank keeps the number that's offered. Returns none if it isn't a number.
pub fn number_or(typed: Str, offered: Int) -> Int? {
  if typed.is_blank() { offered } else { typed.trim().to_int() }
}
