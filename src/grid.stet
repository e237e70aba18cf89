// Places in a dig.

// Letters number the columns as in a spreadsheet, so A is 1, AA is 27 and ZZZ is the last.
pub type Column = Int where 1 <= it <= 18_278
pub type Row = Int where 0 <= it <= 99_999

// Centimeters below the dig's datum. It's negative for a find above the datum.
pub type Depth = Int where -1_000_000 <= it <= 1_000_000

// A grid square, which is written as its column and its row. "B7" and "b07" are the same square.
pub data Square { column: Column, row: Row }

const letters = ascii_set_where(c => c is 'a'..='z' | 'A'..='Z')

pub Square is Shown {
  fn text(self) -> Text {
    var backward = List<u8>(), rest: Int = @column
    while rest > 0 {
      backward.push(u8('A' + (rest - 1) % 26))
      rest = (rest - 1) / 26
    }

    "{backward.reversed().utf8_lossy()}{@row}"
  }
}

pub Square is FromText {
  misfit = "must be 1 to 3 letters and a number up to 99999, such as B7"

  fn read(text: Str) -> Square? {
    letter_count = text.bytes.skip(0, letters)
    if letter_count > 3 { return none }

    var column = 0
    for letter in text.bytes[..letter_count] {
      column = column * 26 + Int(letter.lower_ascii() - 'a') + 1
    }

    row = try text.bytes[letter_count..].to_u64()
    Square { column: try Column.of(column), row: try Row.of(row) }
  }
}

// A block of the dig: the rectangle of squares that has `from` and `to` at opposite corners,
// between two depths. It includes all of its edges. With no `to`, it's one square.
pub data Area {
  from: Square,
  to: Square? = none,
  min_depth_cm: Depth? = none,
  max_depth_cm: Depth? = none,
} where are_in_order(min_depth_cm, max_depth_cm), "has a min_depth_cm that's over its max_depth_cm"

// A missing depth is no limit.
fn are_in_order(upper: Depth?, lower: Depth?) -> Bool {
  if upper is some(top) and lower is some(bottom) { top <= bottom } else { true }
}

pub fn Area.contains(self, square: Square, depth_cm: Depth) -> Bool {
  claim result == lies_in(self, square, depth_cm)

  corner = @to else @from
  is_between(square.column, @from.column, corner.column)
    and is_between(square.row, @from.row, corner.row)
    and are_in_order(@min_depth_cm, depth_cm)
    and are_in_order(depth_cm, @max_depth_cm)
}

fn is_between(n: Int, a: Int, b: Int) -> Bool { min(a, b) <= n <= max(a, b) }

pub fn covers(areas: [Area], square: Square, depth_cm: Depth) -> Bool {
  claim result == lies_in_any(areas, square, depth_cm)

  areas.any(area => area.contains(square, depth_cm))
}

// A place is in an area unless it's above it, below it, or to one side of both of its corners.
spec fn lies_in(area: Area, square: Square, depth_cm: Int) -> Bool {
  if area.min_depth_cm is some(top) and depth_cm < top { return false }
  if area.max_depth_cm is some(bottom) and depth_cm > bottom { return false }

  to = area.to else return square == area.from
  not is_past_both(square.column, area.from.column, to.column)
    and not is_past_both(square.row, area.from.row, to.row)
}

spec fn is_past_both(n: Int, a: Int, b: Int) -> Bool { (n < a and n < b) or (n > a and n > b) }

pub spec fn lies_in_any(areas: [Area], square: Square, depth_cm: Int) -> Bool {
  any area in areas { lies_in(area, square, depth_cm) }
}
