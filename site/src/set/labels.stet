// The short labels that stand for pieces on the drawing.
import text_search

pub type Label = Text
  where 2 <= it.size <= 3 and it.bytes.all(letter => letter is 'a'..='z'),
    "A label is two or three letters, from a to z."

const alphabet = "abcdefghijklmnopqrstuvwxyz"

// A label that brings the name to mind, if one of those is free, and otherwise any that is.
pub fn suggest(name: Str, taken: [Label]) -> Label {
  claim not taken.has(result)

  for candidate in reminders(name) {
    if Label.of(candidate) is some(label) and not taken.has(label) { return label }
  }

  for first in alphabet.chars {
    for second in alphabet.chars {
      if Label.of("{first}{second}") is some(label) and not taken.has(label) { return label }
    }
  }

  panic("there are 676 labels, and far fewer pieces")
}

// The name's first letter, followed by another word's initial, a consonant of the name, any letter
// of the name or any letter at all, in that order.
fn reminders(name: Str) -> List<Text> {
  var letters = List<Char>(), initials = List<Char>()
  for word in text_search.fold(name).words() {
    spelled = word.chars.list().filter(letter => letter is 'a'..='z')
    initials.push(spelled.first() else continue)
    letters.extend(spelled)
  }

  first = letters.first() else return []
  consonants = letters[1..].filter(letter => letter is not 'a' | 'e' | 'i' | 'o' | 'u')
  seconds = initials[1..] + consonants + letters[1..] + alphabet.chars.list()
  seconds.map(second => "{first}{second}")
}

expect suggest("Writing desk", []) == "wd"
expect suggest("Sofa", []) == "sf"
expect suggest("Chair 2", ["ch"]) == "cr"
expect suggest("Étagère", []) == "et"
expect suggest("X", ["xa"]) == "xb"
expect suggest("42", ["aa"]) == "ab"
