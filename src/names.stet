// Tidies the text of a cell, and says when two names, kinds or headings are the same.
import unicode

// U+2800 is a Braille cell with no dots, which people paste where a space isn't allowed.
fn is_gap(c: Char) -> Bool {
  c.is_space() or unicode.category(c) is :control or c == '\u{2800}'
}

fn can_be_seen(c: Char) -> Bool {
  unicode.char_width(c) > 0 and not unicode.is_default_ignorable(c)
}

// Puts a cell on one line, with single spaces. A cell with nothing visible in it becomes empty.
pub fn tidy(cell: Str?) -> Text {
  unicode.split_where(cell else "", is_gap).filter(word => word.chars.any(can_be_seen)).join(" ")
}

pub fn without_invisibles(text: Str) -> Text {
  unicode.split_where(text, unicode.is_default_ignorable).join("")
}

// Pasted text may bring invisible characters with it, and a phone curls its apostrophes. Names,
// kinds and headings are all compared in this form, so that neither makes any difference.
pub fn comparable(text: Str) -> Text {
  unicode.name_key(without_invisibles(tidy(text)).replace("’", "'"))
}
