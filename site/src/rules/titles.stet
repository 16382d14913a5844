// What a homemade picture may be called.
import unicode

const longest_title = 30

// No script or emoji puts more code points than this in one character. More is a smear of accents.
const most_code_points = 16

pub type Title = Text where fault_in(it) is none

// Says what to mend, if this can't be a title. A character is what a reader would count as one.
pub fn fault_in(text: Str) -> Text? {
  count = unicode.grapheme_count(text)
  if count == 0 { return "Give your picture a title." }
  if count > longest_title {
    return "A title can have {longest_title} characters, and this has {count}."
  }

  if unicode.trim(text) != text { return "A title can't begin or end with a space." }
  for character in unicode.graphemes(text) {
    if not is_readable(character) {
      return "That has a character that can't be seen, so retype it."
    }
  }

  none
}

fn is_readable(character: Str) -> Bool {
  character.char_count() <= most_code_points and character.chars.list().any(leaves_a_mark)
}

// A space counts, since it shows between the words of a trimmed title.
fn leaves_a_mark(point: Char) -> Bool {
  unicode.category(point) is :space_separator
    or (unicode.is_printable(point) and not unicode.is_default_ignorable(point))
}

test "a title has 1 to 30 characters, however many bytes they take" {
  character = each("W", "7", "ë", "e\u{308}", "塔", "ש", "👩‍👩‍👧‍👦", "🇳🇿")
  expect Title.of(character) is not none and Title.of(character.repeat(30)) is not none
  expect fault_in(character.repeat(31)) == "A title can have 30 characters, and this has 31."
}

test "a title is trimmed, and has nothing in it that can't be read" {
  expect Title.of("Zoë's 2 cups") is not none and Title.of("Oh\u{a0}!") is not none
  text = each("", " ", " a", "a\u{3000}", "a\nb", "\u{200b}", "\u{3164}", "a\u{202e}b")
  expect Title.of(text) is none and Title.of("e" + "\u{308}".repeat(16)) is none
}
