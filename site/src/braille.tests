fn written(text: Str) -> Text {
  transcribe(text).map(cell => if cell == blank { " " } else { "{cell}" }).join("")
}

test "each letter has the dots that a braille chart gives it" {
  chart = "1 12 14 145 15 124 1245 125 24 245 13 123 134 1345 135 1234 12345 1235 234 2345 136 1236 2456 1346 13456 1356"
  var found = List<Text>()
  for cell in transcribe("abcdefghijklmnopqrstuvwxyz") {
    found.push([1, 2, 3, 4, 5, 6].filter(dot => is_raised(cell, dot)).map(dot => "{dot}").join(""))
  }

  expect found.join(" ") == chart
}

test "each sign of punctuation has the dots that a braille chart gives it" {
  for (signs, chart) in [
    (",", "2"), (".", "256"), (":", "25"), (";", "23"), ("!", "235"), ("?", "236"), ("'’", "3"),
    ("-", "36"), ("–—", "6 36"), ("\"“”", "6 2356"), ("(", "5 126"), (")", "5 345"),
    ("/", "456 34"), ("&", "4 12346"), ("+", "5 235"), ("#", "456 1456"),
  ] {
    for sign in signs.chars {
      found = transcribe("x{sign}")[1..].map(cell => {
        [1, 2, 3, 4, 5, 6].filter(dot => is_raised(cell, dot)).map(dot => "{dot}").join("")
      })

      expect found.join(" ") == chart and unwritable("{sign}") == ""
    }
  }
}

test "words are spelled out, with no contractions, capitals or accents" {
  expect written("The Café") == "⠞⠓⠑ ⠉⠁⠋⠑"
  expect written("Jo’s (old)") == "⠚⠕⠄⠎ ⠐⠣⠕⠇⠙⠐⠜"
  expect written("who? ?") == "⠺⠓⠕⠦ ⠰⠦"
}

test "digits can't be mistaken for letters" {
  expect written("1234567890") == "⠼⠁⠃⠉⠙⠑⠋⠛⠓⠊⠚"
  expect written("221b") == "⠼⠃⠃⠁⠰⠃"
  expect written("2nd") == "⠼⠃⠝⠙"
  expect written("1.5 a") == "⠼⠁⠲⠑ ⠁"
  expect written("1-2") == "⠼⠁⠤⠼⠃"
  expect written("1★a") == "⠼⠁⠰⠁"
}

expect unwritable("Café 2") == ""
expect unwritable("★ 椅 ★") == "★椅"

test "lines break between words, and inside only a word that's too long" {
  expect wrap("the old  oak table", 7) == ["the old", "oak", "table"]
  expect wrap("a chesterfield", 7) == ["a", "chester", "field"]
  expect wrap("act 12", 6) == ["act", "12"]
  expect wrap("  ", 7).is_empty()
}

test "wrapping loses nothing, and no line is too long" (picks: List<u8>, spare: u8) {
  text = picks.map(pick => ["a", "k", "7", " ", "(", "."][pick % 6]).join("")
  most_cells = 4 + Int(spare % 20)
  lines = wrap(text, most_cells)
  expect lines.join("").replace(" ", "") == text.replace(" ", "")
  expect lines.all(line => 1 <= transcribe(line).size <= most_cells)
}

expect dots(transcribe("ax"), Point(0, 10_000)) == [
  Point(750, 10_750), Point(6750, 10_750), Point(6750, 15_750), Point(9250, 10_750),
  Point(9250, 15_750),
]

expect width(2) == 10_000 and height == 6500
expect cells_that_fit(10_000) == 2 and cells_that_fit(9999) == 1

test "two numbers aren't run into one where a sign is left out" { expect written("2×4") == "⠼⠃⠼⠙" }

test "a question mark after a bracket or a dash can't be read as an opening quote" {
  expect written("(?)") == "⠐⠣⠰⠦⠐⠜"
  expect written("a-?") == "⠁⠤⠰⠦"
}

// What a reader makes of the cells. A number is given with a # before it, to show where it starts.
fn read_aloud(cells: [Cell]) -> Text {
  (alphabet, numerals) = ("abcdefghijklmnopqrstuvwxyz", "1234567890")
  var read = "", rest = cells.map(cell => "{cell}").join("").replace("\u{2800}", " ")
  var (is_number, is_word_start, is_literal) = (false, true, false)
  while not rest.is_empty() {
    (cell, sign) = [
      ("⠐⠣", "("), ("⠐⠜", ")"), ("⠠⠤", "—"), ("⠠⠶", "\""), ("⠤", "-"), ("⠄", "'"), ("⠲", "."),
      ("⠂", ","), ("⠸⠌", "/"), (" ", " "), ("⠼", "#"), ("⠰", ""), ("⠦", "?"),
    ].first_where(it => rest.starts_with(it.0)) else {
      at = letters.find_where(it => rest.starts_with("{it}")) else panic("can't read {rest}")
      signs = if is_number and at < 10 { numerals } else { alphabet }
      (rest[..3], signs[at..at + 1])
    }

    read.add(if sign == "?" and is_word_start and not is_literal { "“" } else { sign })
    is_literal = sign == ""
    is_number = sign == "#" or (is_number and sign.size == 1 and "0123456789.,".contains(sign))
    is_word_start = sign is " " | "-" | "—" or (is_word_start and sign is "(" | "\"" | "'" | "")
    rest = Text(rest[cell.size..])
  }

  read
}

test "any four signs read back as they were written, but for those that are left out" {
  signs = ["a", "k", "7", " ", "(", ")", ".", ",", "-", "—", "\"", "'", "/", "?", "×"]
  for i in 0..signs.size.pow(4) {
    picks = [0, 1, 2, 3].map(place => signs[i / signs.size.pow(place) % signs.size])
    read = read_aloud(transcribe(picks.join("")))
    expect read.replace("#", "") == picks.join("").replace("×", "")

    // A number is a digit, and any digits, points and commas that come straight after it.
    var numbers = 0, is_in_number = false
    for pick in picks {
      if pick == "7" and not is_in_number { numbers += 1 }
      is_in_number = pick == "7" or (is_in_number and pick is "." | ",")
    }

    expect read.bytes.count(it => it == '#') == numbers
  }
}
