// Capitals and extra spaces never matter, and nothing else is guessed.
import unicode

// Leaves one space between words, and none at either end.
pub fn tidy(text: Str) -> Text { unicode.words(text).map(word => "{word}").join(" ") }

// Two tidy texts mean the same just if their keys are equal.
pub fn key_of(text: Str) -> Text {
  key = unicode.name_key(text)

  // `with_one_i` would leave any other key as it is, and is too slow to run on every cell.
  if key.contains("ı") or key.contains("{dot_above}") { with_one_i(key) } else { key }
}

const dot_above: Char = '\u{307}'

// Turkish pairs i with İ and ı with I, and a file doesn't give its language, so all four are one
// letter. In a key, İ is an i with a dot among the accents that follow it.
fn with_one_i(key: Str) -> Text {
  var plain = "", is_on_i = false
  for c in unicode.nfd(key).replace("ı", "i").chars {
    if unicode.mark_category(c) is none { is_on_i = c == 'i' }
    if not (is_on_i and c == dot_above) { plain.push_char(c) }
  }

  // A key has each letter joined to its accents, which `nfd` took apart.
  unicode.nfc(plain)
}

// Gives each name as it's first written.
pub fn first_spellings(names: [Text]) -> List<Text> {
  claim result.size == names.size
  claim every at, name in names { is_first_spelling(result[at], name, names) }

  var known = Map<Text, Text>(), spelled = List<Text>()
  for at, name in names {
    invariant every done in 0..at { known.get(key_of(names[done])) == spelled[done] }
    invariant every key, shown in known {
      key_of(shown) == key and is_first_spelling(shown, shown, names)
    }

    spelled.push(known.get_or_insert(key_of(name), name))
  }

  spelled
}

pub spec fn is_first_spelling(shown: Str, name: Str, names: [Text]) -> Bool {
  any first in 0..names.size {
    shown == names[first]
      and key_of(shown) == key_of(name)
      and every earlier in 0..first { key_of(names[earlier]) != key_of(name) }
  }
}
