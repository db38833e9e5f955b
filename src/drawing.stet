// A surface to draw the ring on, in the ring's own coordinates.
import extra/tui { Frame, Style }
import ./ring

// Numbers are from the terminal's table of 256 colors.
pub table Ink | number: u8 {
  night       | 233
  shadow      | 239
  rope        | 245
  white       | 231
  red         | 203
  velvet      | 52
  gold        | 220
  wood        | 179
  orange      | 208
  green       | 119
  teal        | 43
  blue        | 81
  pink        | 213
  lemon       | 228
}

pub fn Ink.on(self, paper: Ink) -> Style {
  Style { color: :numbered(@number), background: :numbered(paper.number) }
}

// A braille character has two columns of four dots, so a dot is this many units square.
pub const dot_size = 8

const blank_braille: u32 = 0x2800

// By a dot's column, and then its row from the bottom.
const dot_bits: [[u8; 4]; 2] = [[0x40, 0x04, 0x02, 0x01], [0x80, 0x20, 0x10, 0x08]]

pub type Stage { pub readonly frame: Frame, dots: [[u8; ring.columns]; ring.rows] }

pub fn Stage.new() -> Stage {
  frame = Frame.new((ring.columns, ring.rows))
  var stage = Stage { frame, dots: [[0; ring.columns]; ring.rows] }
  for row in 0..ring.rows { stage.write(0, row, " ".repeat(ring.columns), :white) }
  stage
}

// Whatever falls outside the ring is left out.
pub fn Stage.write(edit self, column: Int, row: Int, text: Str, ink: Ink) {
  @frame.put(column, ring.rows - 1 - row, text, ink.on(:night))
}

pub fn Stage.write_centered(edit self, column: Int, row: Int, text: Str, ink: Ink) {
  @write(column - text.char_count() / 2, row, text, ink)
}

// Adds to the dots that a cell has, which all take the new ink. x and y are in units.
pub fn Stage.dot(edit self, x: Int, y: Int, ink: Ink) {
  column = ring.Column.of(x.floor_div(ring.cell_width)) else return
  row = ring.Row.of(y.floor_div(ring.cell_height)) else return
  @dots[row][column] |= dot_bits[x / dot_size % 2][y / dot_size % 4]
  glyph = Char.of(blank_braille + @dots[row][column]) else panic("braille has 256 characters")
  @write(column, row, "{glyph}", ink)
}

test "dots share a character, and those outside the ring are left out" {
  var stage = Stage.new()
  for (x, y) in [(0, 0), (15, 31), (16, 8), (-1, 0), (0, 9999)] { stage.dot(x, y, :white) }
  expect stage.frame.text().trim() == "⡈⠄"
  expect stage.frame.text().lines()[ring.rows - 1].starts_with("⡈⠄")
}
