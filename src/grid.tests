test "a square is read however it's spelled" {
  for text in ["B7", "b7", "B007"] { expect Square.read(text) == Square { column: 2, row: 7 } }

  expect Square.read("Z0") == Square { column: 26, row: 0 }
  expect Square.read("AA1") == Square { column: 27, row: 1 }
  expect Square.read("ZZZ99999") == Square { column: 18_278, row: 99_999 }
}

test "other text isn't a square" {
  for text in ["", "B", "7", "7B", "B-7", "B+7", "B 7", "B7 ", "AAAA1", "A100000", "É7"] {
    expect Square.read(text) is none
  }
}

test "a square reads back from its text" (square: Square) {
  expect Square.read(square.text()) == square
}

test "any text is read or refused" (text: Str) { _ = Square.read(text) }
