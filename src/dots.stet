// A picture made of braille characters, each of which holds two dots by four.
import extra/tui { Color, Frame, Style }

const braille_blank = 0x2800
const dot_bits = [[0x01, 0x08], [0x02, 0x10], [0x04, 0x20], [0x40, 0x80]]

// A cell has only one style, so ink of a higher layer hides what's under it in the same cell.
pub type Layer = backdrop | ground | path

pub data Ink { layer: Layer, style: Style }

const faint = Ink { layer: :backdrop, style: Style { dim: true } }

type Cell { bits: Int = 0, ink: Ink = faint }

pub type Dots { columns: Size, lines: Size, cells: List<Cell> }

pub fn Dots.new(columns: Size, lines: Size) -> Dots {
  Dots { columns, lines, cells: List.filled(columns * lines, Cell {}) }
}

pub fn Dots.width(self) -> F64 { F64(@columns * 2) }
pub fn Dots.height(self) -> F64 { F64(@lines * 4) }

// The origin is at the top left, and a dot outside the picture is left out. Where two colors meet
// on one layer, the cell takes the terminal's usual color, so that neither seems to be alone.
pub fn Dots.plot(edit self, x: F64, y: F64, ink: Ink) {
  across = x.floor().to_int(0, Int.max_value()) else return
  down = y.floor().to_int(0, Int.max_value()) else return
  if across / 2 >= @columns or down / 4 >= @lines { return }

  edit cell = @cells[down / 4 * @columns + across / 2]
  if cell.bits == 0 or Int(ink.layer) > Int(cell.ink.layer) {
    cell = Cell { ink }
  } else if ink.layer != cell.ink.layer {
    return
  } else if ink.style.color != cell.ink.style.color {
    cell.ink.style.color = Color.usual
  }

  cell.bits |= dot_bits[down % 4][across % 2]
}

// Cells with no dots leave the frame as it was.
pub fn Dots.draw(self, edit frame: Frame, left: Int, top: Int) {
  for at, cell in @cells {
    if cell.bits == 0 { continue }
    glyph = Char.of(u32(braille_blank + cell.bits)) else panic("braille has all 256 patterns")
    frame.put(left + at % @columns, top + at / @columns, "{glyph}", cell.ink.style)
  }
}
