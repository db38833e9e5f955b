import ./helpers { hoop, platform, trampoline }

// The cells that aren't blank once this prop is drawn.
fn inked_cells(prop: Prop, phase: Phase = 0) -> List<Cell> {
  var stage = Stage.new(), cells = List<Cell>()
  draw_prop(edit stage, prop, phase)
  for index, line in stage.frame.text().lines() {
    for column, glyph in line.char_list() {
      if glyph != ' ' { cells.push(Cell { column, row: ring.rows - 1 - index }) }
    }
  }

  cells
}

test "a platform or a trampoline is drawn just as wide as it catches" {
  prop = each(platform(60, 5), trampoline(60, 5, each(Tilt.all)))
  reach = Int(rigging.reach(prop.kind))
  expect inked_cells(prop)
    == List.filled_by(2 * reach + 1, i => Cell { column: 60 - reach + i, row: 5 })
}

test "a hoop is drawn inside its own cells, and turns" {
  prop = hoop(60, 9)
  expect inked_cells(prop, each(0..rigging.hoop_period)).all(cell => prop.area().has(cell))
  expect inked_cells(prop, 0).has(Cell { column: 57, row: 9 })
  expect inked_cells(prop, 24).all(cell => 59 <= cell.column <= 61)
}

test "the seesaw is drawn with its low end down" {
  low = each(End.all)
  var stage = Stage.new()
  draw_seesaw(edit stage, low)
  under_board = stage.frame.text().lines()[ring.rows - seesaw_pivot.row].pad_end(80).char_list()
  for end in End.all {
    expect (under_board[end.seat().x / ring.cell_width] != ' ') == (end == low)
  }
}
