// When two names or numbers that people typed are the same.
import unicode

// Only letters and digits matter, and not their case, width or accents, so "GL-204 17" and
// "gl20417" have one key. Symbols are dropped first, since NFKD would turn ™ into letters.
pub fn key_of(text: Str) -> Text { letters_and_digits(unicode.nfkd(letters_and_digits(text))) }

fn letters_and_digits(text: Str) -> Text {
  var kept = ""
  for character in unicode.nfd(unicode.name_key(text)).chars {
    if is_letter_or_digit(character) { kept.push_char(character) }
  }

  kept
}

// Unicode's word characters include some that can't be seen, and a block of apostrophes and ticks.
fn is_letter_or_digit(character: Char) -> Bool {
  unicode.is_word_char(character)
    and not unicode.is_default_ignorable(character)
    and not is_accent(character)
    and character is not '\u{2b9}'..='\u{2df}' | '\u{2ee}'
}

// A mark that belongs to one script, such as a Thai vowel, is part of the spelling.
fn is_accent(character: Char) -> Bool {
  unicode.mark_category(character) is not none and unicode.script(character) is :inherited | :common
}

// These are Unicode's direction controls, which can show text in another order than it's saved in.
pub fn sets_direction(text: Str) -> Bool {
  text.chars.list().any(
    character => character is '\u{61c}' | '\u{200e}' | '\u{200f}' | '\u{202a}'..='\u{202e}'
      | '\u{2066}'..='\u{2069}'
  )
}
