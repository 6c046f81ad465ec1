import ../plain

// Goes there and back in two legs, which meet at `stop`.
fn expect_plain_answers(rows: Size, row: Row, stop: Size, spare: Size) {
  width = row.body + row.margin
  original = plain.numbered(rows, width)
  var items = copy original, buffer = List.filled(spare, -1)
  gather(edit items, row, 0, stop, edit buffer)
  bodies = original.filter(at => at % width < row.body)
  expect items[..stop] == bodies[..stop]
  halfway = copy items

  gather(edit items, row, stop, bodies.size, edit buffer)
  expect items == bodies + original.filter(at => at % width >= row.body)

  spread(edit items, row, stop, bodies.size, edit buffer)
  expect items == halfway
  spread(edit items, row, 0, stop, edit buffer)
  expect items == original
}

test "margins are gathered and spread for every small shape" {
  spare = each(0, 4)
  for rows in 0..=9 {
    for body in 1..=7 {
      for margin in 0..=8 {
        expect_plain_answers(rows, Row { body, margin }, rows * body / 3, spare)
      }
    }
  }
}

test "margins are gathered and spread for larger shapes" (
  rows: u8,
  body: u8,
  margin: u8,
  stop: u16,
) {
  row = Row { body: Int(body) + 1, margin: margin / 4 }
  expect_plain_answers(rows, row, stop % (rows * row.body + 1), each(0, 40))
}
