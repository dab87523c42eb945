// One frame, from back to front.
import browser
import ../sign/camera { Camera }
import ../sign/milestones { Milestone, milestones }
import ../sign/point { Point }
import ../sign/spotlight { Strand }
import ../sign/tags { Tied }
import ../sign/wording { Relettering }
import ../world
import ./board
import ./body
import ./brush { Pen, faint }
import ./dabs { Coats }
import ./harbor
import ./mats { Pantry }
import ./trail

// All that a frame depends on.
pub data Picture {
  camera: Camera,
  density: F64,  // The canvas's pixels to a CSS pixel.
  served: Size,  // How many dabs have been painted so far.
  lettering: Relettering,
  dusk: F64,
  strands: List<Strand>,
  tags: List<Tied>,
  picked: Size?,
}

// What's kept from one frame to the next, to save painting it again.
pub type Studio { coats: Coats, pantry: Pantry, outline: Path2D, years: List<Milestone> }

pub fn Studio.new() -> Studio {
  Studio {
    coats: Coats(),
    pantry: Pantry(),
    outline: body.silhouette(world.octopus.girths),
    years: milestones(world.cafe.ledger.breakfasts, world.octopus),
  }
}

// Returns false if it needs another frame to finish.
pub fn Studio.paint(edit self, pen: Pen, picture: Picture) -> Bool {
  pixels_per_unit = picture.camera.scale() * picture.density
  origin = picture.camera.to_screen(Point {}) * picture.density
  visible = picture.camera.visible().grown(1.0)
  brush.prepare(pen)
  pen.set_transform(pixels_per_unit, 0, 0, pixels_per_unit, origin.x, origin.y)

  harbor.paint_harbor(pen, visible)
  board.paint_board(pen)
  board.paint_stool_numbers(pen)
  body.paint_undercoat(pen, @outline)
  is_sharp = @paint_breakfasts(pen, picture)
  paint_expression(pen, picture)
  board.paint_years(pen, @years, picture.camera.scale())

  pen.fill_style = brush.night
  faint(pen, 0.72 * picture.dusk, () => {
    pen.fill_rect(visible.left, visible.top, visible.width(), visible.height())
  })

  paint_dimmed_labels(pen, picture)
  board.paint_words(pen, picture.lettering)
  @paint_spotlight(pen, picture)
  is_sharp
}

fn Studio.paint_breakfasts(edit self, pen: Pen, picture: Picture) -> Bool {
  (scale, visible) = (picture.camera.scale(), picture.camera.visible())
  @coats.paint_up_to(picture.served)
  if not picture.camera.shows_plates() {
    return @coats.lay_on(pen, visible, scale * picture.density)
  }

  for id in world.octopus.mosaic.within(visible.grown(1.0)).sorted() {
    @pantry.paint_mat(pen, id, world.color_of(id), scale, dusk: picture.dusk)
  }

  true
}

// These go over the dusk, which would turn any color under it to gray.
fn paint_dimmed_labels(pen: Pen, picture: Picture) {
  if picture.dusk == 0.0 or not picture.camera.shows_plates() { return }
  for id in world.octopus.mosaic.within(picture.camera.visible().grown(1.0)) {
    mats.paint_dimmed_label(pen, id, picture.camera.scale(), picture.dusk)
  }
}

// She watches the picked breakfast, and her face falls at the ones that nobody came for.
fn paint_expression(pen: Pen, picture: Picture) {
  is_sad = match picture.picked {
    some(id) => not world.breakfast(id).is_collected
    none => picture.strands.any(strand => not strand.is_collected)
  }

  looking_at = picture.picked.map(id => world.center_of(id)) else Point(0.0, -40.0)
  body.paint_face(pen, looking_at, if is_sad { picture.dusk } else { 0.0 })
}

fn Studio.paint_spotlight(self, pen: Pen, picture: Picture) {
  camera = picture.camera
  visible = camera.visible().grown(1.0)
  if not camera.shows_plates() {
    for strand in picture.strands.filter(it => it.shine == :together) {
      trail.paint_halo(pen, strand, camera)
    }
  }

  for strand in picture.strands {
    if not camera.shows_plates() {
      trail.paint_strand(pen, strand, camera)
      continue
    }

    for id in strand.mornings.filter(it => visible.has(world.center_of(it))) {
      @pantry.paint_mat(pen, id, strand.paint(), camera.scale())
      if strand.shine == :together { trail.paint_hem(pen, id, strand.color) }
    }
  }

  if camera.shows_tags() {
    faint(pen, picture.dusk, () => trail.paint_tags(pen, picture.tags, camera))
  }

  if picture.picked is some(id) { trail.paint_marker(pen, id, camera) }
}
