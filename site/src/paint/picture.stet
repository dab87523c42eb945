// One frame, from back to front.
import browser
import ../sign/camera { Camera }
import ../sign/point { Point }
import ../sign/wording
import ../world
import ./board
import ./body
import ./brush { Pen }
import ./dabs { Coats }
import ./harbor
import ./mats { Pantry }

// All that a frame depends on. `served` is how many dabs have been painted so far.
pub data Picture { camera: Camera, density: F64, served: Size }

// What's kept from one frame to the next, to save painting it again.
pub type Studio { coats: Coats, pantry: Pantry, outline: Path2D }

pub fn Studio.new() -> Studio {
  Studio { coats: Coats(), pantry: Pantry(), outline: body.silhouette(world.octopus.girths) }
}

// Returns false if it needs another frame to finish.
pub fn Studio.paint(edit self, pen: Pen, picture: Picture) -> Bool {
  camera = picture.camera
  pixels_per_unit = camera.scale() * picture.density
  origin = camera.to_screen(Point {}) * picture.density
  brush.start_afresh(pen)
  pen.set_transform(pixels_per_unit, 0, 0, pixels_per_unit, origin.x, origin.y)

  harbor.paint_harbor(pen, camera.visible().grown(1.0))
  board.paint_board(pen)
  board.paint_words(pen, wording.everyday, wording.everyday, 1.0)
  board.paint_stool_numbers(pen)
  body.paint_undercoat(pen, @outline)
  @coats.paint_up_to(picture.served)
  var is_sharp = true
  if camera.scale() < mats.first_seen {
    is_sharp = @coats.lay_on(pen, camera.visible(), pixels_per_unit)
  } else {
    for id in world.octopus.mosaic.within(camera.visible().grown(1.0)).sorted() {
      @pantry.paint_mat(pen, id, world.color_of(id), camera.scale())
    }
  }

  body.paint_face(pen, Point(0.0, -40.0), 0.0)
  is_sharp
}
