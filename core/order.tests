expect parents_first([]) == []
expect parents_first([none, 0, 0]) == [0, 1, 2]
expect parents_first([2, none, 1, none]) == [1, 2, 0, 3]
expect parents_first([0]) fails Loop { rows: [0] }

test "a loop leaves out the rows that only hang from it" {
  expect parents_first([1, 2, 3, 1]) fails Loop { rows: [1, 2, 3] }
}

test "every row follows its parent, or else a real loop is named" (picks: List<u8?>) {
  parents: List<Size?> = picks.map(pick => pick.map(n => Size(Int(n) % picks.size)))
  order = parents_first(parents) catch ring {
    expect not ring.rows.is_empty()
    for at, row in ring.rows { expect parents[row] == ring.rows[(at + 1) % ring.rows.size] }

    return
  }

  expect order.sorted() == List.filled_by(parents.size, row => Size(row))
  for at, row in order {
    if parents[row] is some(parent) { expect order[..at].has(parent) }
  }
}
