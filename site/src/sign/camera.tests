fn is_near(a: Point, b: Point) -> Bool { (a - b).length() < 0.02 }

test "a dab stays under the pointer through any zoom, once the scene fills the frame" (
  x: u8,
  y: u8,
  steps: List<u8>,
) {
  var camera = Camera { width: 900.0, height: 700.0 }
  camera.cut_to(Shot { center: Point(40.0, 20.0), scale: 3.0 })
  pointer = Point(F64(x) * 3.0, F64(y) * 2.0)
  dab = camera.to_sign(pointer)
  for step in steps {
    camera.follow(Motion {
      x: pointer.x,
      y: pointer.y,
      scale: (3.0 + F64(step) * 2.0) / camera.scale(),
    })

    expect is_near(camera.to_screen(dab), pointer)
    expect camera.scale() <= closest + 0.001
  }
}

test "the whole scene fits a frame of any shape" (width: u8, height: u8) {
  shown = Camera { width: F64(width) * 9.0 + 50.0, height: F64(height) * 9.0 + 50.0 }.visible()
  expect shown.grown(0.01).has(Point(scene.left, scene.top))
  expect shown.grown(0.01).has(Point(scene.right, scene.bottom))
}

test "a flight starts and ends where it should, and draws back over a long way" {
  from = Shot { center: Point(-200.0, 0.0), scale: each(2.0, 150.0) }
  to = Shot { center: Point(200.0, 50.0), scale: 150.0 }
  for (progress, expected) in [(0.0, from), (1.0, to)] {
    shot = between(from, to, progress, 800.0)
    expect is_near(shot.center, expected.center) and (shot.scale - expected.scale).abs() < 0.001
  }

  expect between(from, to, 0.5, 800.0).scale < 10.0
}
