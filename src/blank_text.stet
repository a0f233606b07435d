// Which texts are blank. It's the same for a detail, a phrase and a whole headline.

import unicode
import ./code_points { char_of }

// A text that can't be seen is blank.
pub fn can_be_seen(text: Str) -> Bool {
  claim result == not is_blank(text)

  for char in text.chars {
    invariant is_blank(_rest) == is_blank(text)

    if not is_unseen(char) { return true }
  }

  false
}

pub spec fn is_blank(text: [u8]) -> Bool {
  every code in utf8_chars(text) { is_unseen(char_of(code)) }
}

fn is_unseen(char: Char) -> Bool {
  char.is_space() or unicode.is_default_ignorable(char) or unicode.category(char) is :control
}
