test "a square is read however it's spelled" {
  for text in ["B7", "b7", "B007"] { expect Square.read(text) == Square { column: 2, row: 7 } }

  expect Square.read("Z0") == Square { column: 26, row: 0 }
  expect Square.read("AA1") == Square { column: 27, row: 1 }
  expect Square.read("ZZZ99999") == Square { column: 18_278, row: 99_999 }
}

test "other text isn't a square" {
  for text in ["", "B", "7", "7B", "B-7", "B+7", "B 7", "B7 ", "AAAA1", "A100000", "É7"] {
    expect Square.read(text) is none
  }
}

test "a square reads back from its text" (square: Square) {
  expect Square.read(square.text()) == square
}

test "any text is read or refused" (text: Str) { _ = Square.read(text) }

fn square_at(text: Str) -> Square { Square.read(text) else panic("a bad square") }

test "an area includes its edges, whichever corners it's given by" {
  for (from, to) in [("Y2", "AB10"), ("AB10", "Y2"), ("AB2", "Y10")] {
    area = Area { from: square_at(from), to: square_at(to), min_depth_cm: 10, max_depth_cm: 20 }
    for inside in ["Y2", "Z9", "AA3", "AB10"] { expect area.contains(square_at(inside), 15) }

    for outside in ["X2", "AC2", "Y1", "Y11", "A2"] {
      expect not area.contains(square_at(outside), 15)
    }

    expect [9, 10, 20, 21].filter(depth => area.contains(square_at("Z5"), depth)) == [10, 20]
  }
}

test "an area may be one square, at every depth" (depth_cm: Depth) {
  area = Area { from: square_at("B2") }
  expect area.contains(square_at("B2"), depth_cm) and not area.contains(square_at("B3"), depth_cm)
}
