// Says when two typed names are the same, whether they're people's, labels or codes.
import unicode

// A page draws two spaces as one, so they mustn't make a different name.
pub fn tidy(typed: Str) -> Text { unicode.words(unicode.trim(typed)).join(" ") }

// Names have one key if they differ only in capitals, in spaces, in characters that can't be seen,
// or in how an accent, an apostrophe or a hyphen was typed.
pub fn key(name: Str) -> Text {
  var plain = ""
  for character in name.chars {
    match character {
      '’' | '‘' | 'ʼ' => plain.push('\'')
      '\u{2010}' | '\u{2011}' => plain.push('-')
      else => if not unicode.is_default_ignorable(character) { plain.push_char(character) }
    }
  }

  unicode.name_key(tidy(plain))
}
