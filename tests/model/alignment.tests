// Checks that a column's ASCII cells line up.

import uncertainty { Notation }

// The cells have one width and no more than they need, and their points and margins are in line.
pub fn check_alignment(cells: [Text], notation: Notation) {
  first = cells.first() else return
  expect cells.any(cell => not cell.starts_with(" ")) and cells.any(cell => not cell.ends_with(" "))
  all_starts = cells.map(part_starts).max_by(starts => starts.size) else []
  for cell in cells {
    expect cell.size == first.size and point_at(cell) == point_at(first)
    if notation is :plus_minus {
      starts = part_starts(cell)
      expect starts == all_starts[..starts.size]
    }
  }
}

// In ASCII's plus-minus notation, each part has one +, at its start.
fn part_starts(cell: Str) -> List<Int> {
  List.filled_by(cell.size, at => at).filter(at => cell[at] == '+')
}

// Returns where the value's decimal point is, or would be.
fn point_at(cell: Str) -> Int {
  cell.skip(cell.skip(0, ascii_set(" -")), ascii_set("0123456789"))
}
