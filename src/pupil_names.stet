// The rules about a pupil's name: how it's tidied, when two are the same, and its username.
import calls
import text_search
import unicode
import server/backend { Tx }

// A form shows the message that follows the `where`.
pub type PupilName = Text
  where not it.is_blank() and it.char_count() <= 40, "Enter a name of up to 40 characters."

// What's saved of a name that was typed.
pub fn tidied(typed: Str) -> PupilName {
  name = with_single_spaces(typed)
  if as_read(name).is_empty() { fail calls.invalid("Enter a name that can be seen.") }
  PupilName.of(name) else fail calls.invalid("Put one name on each line, of up to 40 characters.")
}

// A name without its case, its spacing, or anything in it that can't be seen. Two names are the
// same if this makes them so.
pub fn as_read(name: Str) -> Text {
  var seen = ""
  for letter in name.chars {
    is_unseen = unicode.is_default_ignorable(letter) or unicode.category(letter) is :control
    if letter.is_space() or not is_unseen { seen.push_char(letter) }
  }

  unicode.name_key(with_one_i(with_single_spaces(seen)))
}

// Unicode doesn't count a blank Braille cell as a space, but it looks like one.
fn with_single_spaces(name: Str) -> Text { unicode.words(name.replace("\u{2800}", " ")).join(" ") }

// Turkish pairs İ with i, and I with ı, so all four count as one letter. Other accents stay.
fn with_one_i(name: Str) -> Text {
  var plain = "", is_on_i = false
  for letter in unicode.nfd(name).chars {
    if unicode.mark_category(letter) is none {
      is_on_i = letter is 'I' | 'i' | 'ı'
      plain.push_char(if is_on_i { 'i' } else { letter })
    } else if not (is_on_i and letter == dot_above) {
      plain.push_char(letter)
    }
  }

  plain
}

const dot_above: Char = '\u{307}'

// A first name is easy to remember and to type, so Zoë Park is "zoe", and a second Zoe is "zoe2".
pub fn free_username(tx: Tx, name: Str) -> Text {
  letters = text_search.fold(first_name(name)).bytes.filter(letter => letter is 'a'..='z')
  stem = if letters.is_empty() { "pupil" } else { letters.utf8_lossy().first_bytes(20) }
  var username = Text(stem), number = 1
  while tx.members.any_by_name(username) is not none {
    number += 1
    username = "{stem}{number}"
  }

  username
}

// School lists often have the surname first, as in "Smith, Ann".
fn first_name(name: Str) -> Text {
  words = unicode.split_where(name.cut(',').1 else "", letter => letter is ' ' | ',')
  words.first_where(word => word.chars.any(unicode.is_letter)) else name.cut(' ').0
}
