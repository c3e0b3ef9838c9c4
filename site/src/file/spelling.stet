// Capitals and extra spaces never matter, and nothing else is guessed.
import unicode

// Leaves one space between words, and none at either end.
pub fn tidy(text: Str) -> Text { unicode.words(text).map(word => "{word}").join(" ") }

// Two tidy texts mean the same just if their keys are equal.
pub fn key_of(text: Str) -> Text { unicode.name_key(text) }
