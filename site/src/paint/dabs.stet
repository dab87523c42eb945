// A hundred thousand dabs are too many to paint in each frame. So they're painted once on a coarse
// sheet, and again on sharper tiles wherever someone looks closely.
import ../noise { wobble }
import ../sign/lattice
import ../sign/mosaic { mat_radius }
import ../sign/pigment { Color }
import ../sign/point { Point, Rect }
import ../world
import ./brush { Pen, Sheet }

const coarse_detail = 3
const tile_pixels = 384
const most_tiles = 160
const new_tiles_a_frame = 2

// `roundness` is from 0 to 1, and turns a brush mark into a place mat.
pub fn paint_dab(pen: Pen, id: Size, color: Color, roundness: F64 = 0.0) {
  mark = Point(0.68 + 0.12 * wobble(id, 7), 0.44 + 0.05 * wobble(id, 8))
  radii = mark + (Point(mat_radius, mat_radius) - mark) * roundness
  angle = world.octopus.mosaic.spots[id].angle + 0.45 * wobble(id, 9)
  brush.oval(pen, world.center_of(id), radii, angle, color.css())
}

// `detail` is in pixels to a unit of the sign.
data Tile { detail: Int, column: Int, row: Int }

fn Tile.area(self) -> Rect {
  side = F64(tile_pixels) / F64(@detail)
  Rect.around(Point(F64(@column) + 0.5, F64(@row) + 0.5) * side, side / 2.0)
}

fn tiles_over(area: Rect, detail: Int) -> List<Tile> {
  var tiles = List<Tile>()
  for row in tile_at(area.top, detail)..=tile_at(area.bottom, detail) {
    for column in tile_at(area.left, detail)..=tile_at(area.right, detail) {
      tiles.push(Tile { detail, column, row })
    }
  }

  tiles
}

fn tile_at(position: F64, detail: Int) -> Int {
  (position * F64(detail) / F64(tile_pixels)).floor().to_int_clamped(-10_000, 10_000)
}

// Returns none for a tile of bare board.
fn paint_tile(tile: Tile) -> Sheet? {
  ids = world.octopus.mosaic.within(tile.area().grown(1.5))
  if ids.is_empty() { return none }

  // Tiles overlap by a pixel, or a crack would show between them.
  sheet = Sheet(tile.area().grown(1.0 / F64(tile.detail)), F64(tile.detail))
  for id in ids.sorted() { paint_dab(sheet.pen, id, world.color_of(id)) }
  sheet
}

pub type Coats { coarse: Sheet, painted: Size = 0, tiles: Map<Tile, Sheet?> = Map() }

pub fn Coats.new() -> Coats { Coats { coarse: Sheet(lattice.bounds, coarse_detail) } }

// Adds dabs in the order that they were served, until there are this many.
pub fn Coats.paint_up_to(edit self, count: Size) {
  for id in @painted..count { paint_dab(@coarse.pen, id, world.color_of(id)) }
  @painted = max(@painted, count)
}

// Returns false if the picture is still blurred, and another frame would sharpen it.
pub fn Coats.lay_on(edit self, pen: Pen, visible: Rect, pixels_per_unit: F64) -> Bool {
  var detail = coarse_detail
  while F64(detail) * 1.2 < pixels_per_unit { detail *= 2 }
  if detail == coarse_detail or @painted < world.octopus.mosaic.spots.size {
    @coarse.lay_on(pen)
    return true
  }

  wanted = tiles_over(visible, detail)
  if @tiles.size > most_tiles { @tiles.retain((tile, _) => wanted.has(tile)) }
  var allowance = new_tiles_a_frame
  for tile in wanted {
    if allowance > 0 and not @tiles.has(tile) {
      sheet = paint_tile(tile)
      if sheet is not none { allowance -= 1 }
      @tiles[tile] = sheet
    }

    match @tiles.get(tile) {
      some(some(sheet)) => sheet.lay_on(pen)
      some(none) => {}
      none => @coarse.lay_part_on(pen, tile.area())
    }
  }

  wanted.all(tile => @tiles.has(tile))
}
