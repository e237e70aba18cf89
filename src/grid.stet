// Places in a dig.

// Letters number the columns as in a spreadsheet, so A is 1, AA is 27 and ZZZ is the last.
pub type Column = Int where 1 <= it <= 18_278
pub type Row = Int where 0 <= it <= 99_999

// Centimeters below the dig's datum. It's negative for a find above the datum.
pub type Depth = Int where -1_000_000 <= it <= 1_000_000

// A grid square, which is written as its column and its row. "B7" and "b07" are the same square.
pub data Square { column: Column, row: Row }

const letters = ascii_set_where(c => c is 'a'..='z' | 'A'..='Z')

pub Square is Shown {
  fn text(self) -> Text {
    var backward = List<u8>(), rest: Int = @column
    while rest > 0 {
      backward.push(u8('A' + (rest - 1) % 26))
      rest = (rest - 1) / 26
    }

    "{backward.reversed().utf8_lossy()}{@row}"
  }
}

pub Square is FromText {
  misfit = "must be 1 to 3 letters and a number up to 99999, such as B7"

  fn read(text: Str) -> Square? {
    letter_count = text.bytes.skip(0, letters)
    if letter_count > 3 { return none }

    var column = 0
    for letter in text.bytes[..letter_count] {
      column = column * 26 + Int(letter.lower_ascii() - 'a') + 1
    }

    row = try text.bytes[letter_count..].to_u64()
    Square { column: try Column.of(column), row: try Row.of(row) }
  }
}
