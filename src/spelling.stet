// Keys for telling whether two texts that people typed say the same.
import unicode

// Ignores case, every kind of space, and characters that can't be seen.
pub fn key_of(text: Str) -> Text {
  // Gaps go first, so that an accent joins its letter even if something was between them.
  with_one_i(unicode.name_key(without(text, is_unseen)))
}

// Ignores punctuation and symbols too.
pub fn loose_key_of(text: Str) -> Text {
  key_of(without(unicode.name_key(text), unicode.is_punctuation_or_symbol))
}

// Turkish pairs I with ı and İ with i, and a text doesn't say which language it's in. So all four
// are one letter. In `key`, İ has become an i and a dot, and other accents may be between those.
fn with_one_i(key: Str) -> Text {
  var kept = "", is_on_i = false
  for c in unicode.nfd(key.replace("ı", "i")).chars {
    if unicode.mark_category(c) is none { is_on_i = c == 'i' }
    if not (is_on_i and c == dot_above) { kept.push_char(c) }
  }

  kept
}

const dot_above: Char = '\u{307}'

fn is_unseen(c: Char) -> Bool {
  c.is_space() or unicode.is_default_ignorable(c) or unicode.category(c) is :control | :format
}

fn without(text: Str, is_dropped: fn(Char) -> Bool) -> Text {
  var kept = ""
  for c in text.chars {
    if not is_dropped(c) { kept.push_char(c) }
  }

  kept
}
