// What's left out of a typed name, because it can't be seen.
//
// Places and people are treated differently on purpose. A place's name is saved and shown as `tidy`
// leaves it, and a second village with that name is refused. So `tidy` only drops what can't be
// part of a spelling, and "GothSono" isn't "Goth Sono". A person's name is saved as it was typed,
// and `visible_part` only decides who is shown with their address. A needless address does no harm,
// so it drops all that might be overlooked, and "AliKhan" is a namesake of "Ali Khan".
//
// Both keep capitals. It's `Village.place` that ignores them, for villages alone.
import unicode

// For a place. A pasted name may have odd spaces or invisible marks, which would make one place
// into two.
pub fn tidy(typed: Str) -> Text {
  chars = typed.chars.list()
  var visible = ""
  for at, char in chars {
    if not is_invisible(char) or keeps_letters_apart(chars, at) { visible.push_char(char) }
  }

  unicode.words(visible).join(" ")
}

// For a person. Two people are namesakes if this is the same for both.
pub fn visible_part(name: Str) -> Text {
  var visible = ""
  for char in name.chars {
    if not is_invisible(char) and not is_easily_missed(char) { visible.push_char(char) }
  }

  visible
}

fn is_invisible(char: Char) -> Bool {
  is_control = unicode.category(char) is :control and not char.is_space()
  is_control or unicode.is_default_ignorable(char)
}

// Each of these may take up room or leave a mark, but is a poor way to tell two people apart.
fn is_easily_missed(char: Char) -> Bool {
  char.is_space() or char == braille_blank or unicode.category(char) is :format
}

const braille_blank = '\u{2800}'

// In Urdu or Sindhi, a non-joiner between two letters is part of the spelling.
fn keeps_letters_apart(chars: [Char], at: Int) -> Bool {
  chars[at] == '\u{200c}'
    and 0 < at < chars.size - 1
    and [chars[at - 1], chars[at + 1]].all(char => unicode.script(char) is :arabic)
}

test "a place's name keeps what a person's is compared without" {
  typed = each("Ali Khan", "Ali\u{2800}Khan", "Ali\u{fff9}Khan", "علی\u{200c}خان")
  expect tidy(typed) == typed
  expect visible_part(typed) == if typed.starts_with("Ali") { "AliKhan" } else { "علیخان" }
}
