// Keys for telling whether two texts that people typed say the same.
import unicode

// Ignores case, every kind of space, and characters that can't be seen.
pub fn key_of(text: Str) -> Text {
  // `name_key` comes last, so that an accent joins its letter even if something was between them.
  unicode.name_key(without(text, is_unseen))
}

// Ignores punctuation and symbols too.
pub fn loose_key_of(text: Str) -> Text {
  key_of(without(unicode.name_key(text), unicode.is_punctuation_or_symbol))
}

fn is_unseen(c: Char) -> Bool {
  c.is_space() or unicode.is_default_ignorable(c) or unicode.category(c) is :control | :format
}

fn without(text: Str, is_dropped: fn(Char) -> Bool) -> Text {
  var kept = ""
  for c in text.chars {
    if not is_dropped(c) { kept.push_char(c) }
  }

  kept
}
