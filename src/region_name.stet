// When two names are the same region's.
import unicode

const dot_above = '\u{307}'

// Two names have the same key if they differ only in case, in invisible characters, in spacing, or
// in whether an accent is typed as a character of its own.
pub fn key(name: Str) -> Text {
  // These go first, since one may stand between two spaces, or between a letter and its accent.
  visible = unicode.split_where(name, is_invisible).join("")
  unicode.words(with_one_i(unicode.name_key(visible))).join(" ")
}

fn is_invisible(c: Char) -> Bool {
  unicode.is_default_ignorable(c)
    or (unicode.category(c) is :control | :format and not c.is_space())
}

// Unicode's folding keeps ı apart from i, and turns İ into an i with a second dot, which may come
// after another accent.
fn with_one_i(folded: Str) -> Text {
  var kept = "", is_on_i = false
  for c in unicode.nfd(folded).chars {
    if unicode.category(c) is not :nonspacing_mark { is_on_i = c is 'i' | 'ı' }
    if is_on_i and c == dot_above { continue }
    kept.push_char(if c == 'ı' { 'i' } else { c })
  }

  unicode.nfc(kept)
}
