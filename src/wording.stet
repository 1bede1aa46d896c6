// Text that's typed or pasted, made the same as any other that looks like it.
import unicode

// Trims the text, turns each run of spaces or line breaks into one space, gives dashes and quotes
// their ASCII form, and drops what's invisible.
pub fn tidy(text: Str) -> Text {
  var plain = ""
  for character in text.chars {
    if not unicode.is_default_ignorable(character) { plain.push_char(plain_form(character)) }
  }

  unicode.words(plain).join(" ")
}

fn plain_form(character: Char) -> Char {
  match character {
    '\u{2018}' | '\u{2019}' | '\u{2bc}' | '\u{5f3}' => '\''  // The last is the Hebrew geresh.
    '\u{201c}' | '\u{201d}' | '\u{5f4}' => '"'               // The last is the gershayim.
    '\u{2212}' => '-'                                        // This is the minus sign.
    _ if unicode.category(character) is :dash_punctuation => '-'
    else => character
  }
}
