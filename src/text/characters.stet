// What counts as a letter or a digit, both in the inventory and in the dumps.
pub module

import unicode

pub fn is_letter_or_digit(c: Char) -> Bool { unicode.is_letter(c) or unicode.is_digit(c) }
