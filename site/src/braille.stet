// Uncontracted Unified English Braille, at the Marburg Medium spacing. Nothing here takes a scale,
// so there's no way to ask for braille of another size.
import text_search
import ./geometry { Point }

pub const dot_diameter = 1500
pub const line_pitch = 10_000
const dot_pitch = 2500
const cell_pitch = 6000

pub const height = 2 * dot_pitch + dot_diameter

// Dots 1, 2 and 3 run down the left of a cell, and 4, 5 and 6 down the right.
type Dot = Int where 1 <= it <= 6

// Braille is kept as Unicode's patterns, whose lowest six bits are dots 1 to 6.
pub type Cell = Char

pub const blank = '\u{2800}'
const number_sign = '⠼'
const letter_sign = '⠰'
const letters: List<Cell> = "⠁⠃⠉⠙⠑⠋⠛⠓⠊⠚⠅⠇⠍⠝⠕⠏⠟⠗⠎⠞⠥⠧⠺⠭⠽⠵".chars.list()
const digits: List<Cell> = "⠚⠁⠃⠉⠙⠑⠋⠛⠓⠊".chars.list()

table punctuation(sign: Char) -> Str? {
  ','               => "⠂"
  '.'               => "⠲"
  ':'               => "⠒"
  ';'               => "⠆"
  '!'               => "⠖"
  '?'               => "⠦"
  '\'' or '’'       => "⠄"
  '-'               => "⠤"
  '—'               => "⠠⠤"
  '"' or '“' or '”' => "⠠⠶"
  '('               => "⠐⠣"
  ')'               => "⠐⠜"
  '/'               => "⠸⠌"
  '&'               => "⠈⠯"
  '+'               => "⠐⠖"
  '#'               => "⠸⠹"
  else              => none
}

// Folding would turn a dash into a hyphen, which is another sign in braille.
fn folded(text: Str) -> Text {
  text.replace("–", "—").split_text("—").list().map(part => text_search.fold(part)).join("—")
}

// Capitals and accents aren't marked, and whatever `unwritable` reports is left out.
pub fn transcribe(text: Str) -> List<Cell> {
  var cells = List<Cell>(), is_word_start = true

  // These differ after a sign that's left out, which ends a number in print but not for the reader.
  var is_in_number = false, reads_as_number = false
  for sign in folded(text).chars {
    is_new_number = sign.is_digit() and not is_in_number
    is_in_number = sign.is_digit() or (is_in_number and sign is '.' | ',')
    match sign {
      '0'..='9' => {
        if is_new_number { cells.push(number_sign) }
        cells.push(digits[Int(sign) - Int('0')])
      }
      'a'..='z' => {
        // After a number, the letters a to j would read as more digits.
        if reads_as_number and sign <= 'j' { cells.push(letter_sign) }
        cells.push(letters[Int(sign) - Int('a')])
      }
      ' ' => cells.push(blank)
      else => {
        written = punctuation(sign) else continue

        // At the start of a word, a question mark would read as an opening quote.
        if sign == '?' and is_word_start { cells.push(letter_sign) }
        cells.append(written.chars.list())
      }
    }

    reads_as_number = sign.is_digit() or (reads_as_number and sign is '.' | ',')
    is_word_start = sign is ' ' | '-' | '—' or (is_word_start and sign is '(' | '"' | '\'')
  }

  cells
}

// The characters of `text` that this page has no braille for, once each.
pub fn unwritable(text: Str) -> Text {
  var found = ""
  for sign in folded(text).chars {
    is_known = sign is 'a'..='z' | '0'..='9' | ' ' or punctuation(sign) is not none
    if not is_known and not found.contains("{sign}") { found.push_char(sign) }
  }

  found
}

// Breaks print into lines that each take at most `most_cells`, between words where it can.
pub fn wrap(text: Str, most_cells: Int) -> List<Text> {
  var lines = List<Text>(), line = ""
  for word in text.words() {
    if not line.is_empty() {
      if transcribe("{line} {word}").size <= most_cells {
        line.add(" ")
      } else {
        lines.push(replace(edit line, ""))
      }
    }

    for sign in word.chars {
      if transcribe("{line}{sign}").size > most_cells { lines.push(replace(edit line, "")) }
      line.push_char(sign)
    }
  }

  if not line.is_empty() { lines.push(line) }
  lines
}

// How wide a run of cells is, from the edge of its first dot to the edge of its last.
pub fn width(cell_count: Int) -> Int { (cell_count - 1) * cell_pitch + dot_pitch + dot_diameter }

pub fn cells_that_fit(room: Int) -> Int {
  (room - dot_pitch - dot_diameter).floor_div(cell_pitch) + 1
}

fn is_raised(cell: Cell, dot: Dot) -> Bool { ((Int(cell) >> (dot - 1)) & 1) == 1 }

// Where the standard puts a dot: 2.5 mm from its neighbors, in cells that are 6 mm apart.
spec fn is_standard_place(point: Point, corner: Point, cell: Int, dot: Int) -> Bool {
  point.x == corner.x + 750 + 6000 * cell + (if dot >= 4 { 2500 } else { 0 })
    and point.y == corner.y + 750 + 2500 * (if dot >= 4 { dot - 4 } else { dot - 1 })
}

// The centers of the raised dots, for braille whose top left is at `corner`.
pub fn dots(cells: [Cell], corner: Point) -> List<Point> {
  claim every point in result {
    any i in 0..cells.size {
      any dot in 1..=6 {
        is_raised(cells[i], dot) and is_standard_place(point, corner, i, dot)
      }
    }
  }

  claim every i in 0..cells.size {
    every dot in 1..=6 {
      if is_raised(cells[i], dot) {
        any point in result { is_standard_place(point, corner, i, dot) }
      }
    }
  }

  var centers = List<Point>()
  for i, cell in cells {
    for dot in 1..=6 {
      if is_raised(cell, dot) { centers.push(dot_center(corner, i, dot)) }
    }
  }

  centers
}

fn dot_center(corner: Point, cell: Int, dot: Dot) -> Point {
  (column, row) = ((dot - 1) / 3, (dot - 1) % 3)
  Point(
    corner.x + dot_diameter / 2 + cell * cell_pitch + column * dot_pitch,
    corner.y + dot_diameter / 2 + row * dot_pitch,
  )
}
