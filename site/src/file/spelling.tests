import random { Rng }

test "no letter of any alphabet is told from its capital or its small form" {
  for code in 0..0x2_0000 {
    letter = "{Char.of(code) else continue}"
    for other in [unicode.upper(letter), unicode.lower(letter)] {
      if other != letter { expect key_of(other) == key_of(letter) }
    }
  }
}

// Each line has the ways to write one letter, and no two lines have the same letter.
const alphabet: List<List<Text>> = [
  ["i", "I", "ı", "İ", "I\u{307}", "i\u{307}"],
  ["í", "Í", "i\u{301}", "ı\u{301}", "İ\u{301}"],
  ["ị", "Ị", "ı\u{323}", "İ\u{323}", "Ị\u{307}"],
  ["î", "Î"],
  ["z", "Z"],
  ["ż", "Ż", "Z\u{307}"],
  ["ş", "Ş"],
  ["ι", "Ι"],
  ["ί", "Ί"],
]

fn written(word: [Int], edit rng: Rng) -> Text {
  word.map(letter => alphabet[letter][rng.below(alphabet[letter].size)]).join("")
}

test "two names match just if they have the same letters, however each is written" (seed: u32) {
  var rng = random.new(seed)
  word = List.filled_by(rng.between(1, 5), _ => rng.below(alphabet.size))
  for letter in 0..alphabet.size {
    var other = copy word
    other[rng.below(word.size)] = letter
    expect (key_of(written(word, edit rng)) == key_of(written(other, edit rng))) == (word == other)
  }
}
