// How layout.tests measures things: the window, the boxes in it, and where the bike is drawn.
import shading { Vec2, direction, vec2 }
import test_tabs { BoundingBox, BrowserTab }
import ./bike { Bike }
import ./camera { Camera, Shot }
import ./fender
import ./outing { Outing }
import ./tooth

pub data Shape { width: Int, height: Int }

pub fn Shape.name(self) -> Text { "{@width} by {@height}" }

pub fn Shape.box(self) -> BoundingBox {
  BoundingBox { x: 0.0, y: 0.0, width: F64(@width), height: F64(@height) }
}

pub fn reshape(tab: BrowserTab, shape: Shape) { tab.resize(shape.width, shape.height) }

pub fn holds(outer: BoundingBox, inner: BoundingBox) -> Bool {
  outer.x <= inner.x
    and outer.y <= inner.y
    and inner.x + inner.width <= outer.x + outer.width
    and inner.y + inner.height <= outer.y + outer.height
}

pub fn grown(box: BoundingBox, across: F64, down: F64) -> BoundingBox {
  BoundingBox {
    x: box.x - across,
    y: box.y - down,
    width: box.width + 2.0 * across,
    height: box.height + 2.0 * down,
  }
}

pub fn are_apart(boxes: [BoundingBox], gap: F64) -> Bool {
  boxes.all(box => boxes.count(it => it.overlaps(grown(box, gap, gap))) == 1)
}

pub fn pixel_in(shot: Shot, window: Vec2, place: Vec2) -> Vec2 {
  view = shot.camera()
  (place - view.top_left) / view.size * window
}

// `outline` has points around both tires and the fender, which are the lowest and hindmost parts.
pub data Pose { bike: Bike, camera: Camera, outline: List<Vec2> }

fn pose_of(outing: Outing) -> Pose {
  bike = outing.world.bike
  var outline = List<Vec2>()
  for k in 0..63 {
    way = direction(F32(k) / 10)
    for wheel in [bike.rear, bike.front] { outline.push(wheel.hub + way * wheel.radius()) }
    if fender.first_angle <= F32(k) / 10 <= fender.last_angle {
      outline.push(bike.rear.hub + way.rotate(bike.heading()) * fender.outer_radius)
    }
  }

  Pose { bike, camera: outing.camera, outline }
}

// Each tenth of a second of a run on Block, beginning at rest.
pub fn lap(ninths: Int, keeps_dabbing: Bool) -> List<Pose> {
  var outing = Outing(tooth.blocks)
  var poses: List<Pose> = [pose_of(outing)]
  while outing.world.records.is_empty() {
    if keeps_dabbing { outing.world.dab() }
    for _ in 0..6 { outing.step(F32(ninths) / 9, false) }
    poses.push(pose_of(outing))
  }

  poses
}

// How near any of these boxes comes to any of these places, in grains. It's zero if one is covered.
pub fn Pose.clearance(self, places: [Vec2], boxes: [BoundingBox], shape: Shape) -> F32 {
  window = vec2(F32(shape.width), F32(shape.height))
  shot = @camera.shot(@bike, window, 0)
  var least = window.length()
  for place in places {
    pixel = pixel_in(shot, window, place)
    for box in boxes {
      x = pixel.x.clamp(F32(box.x), F32(box.x + box.width))
      y = pixel.y.clamp(F32(box.y), F32(box.y + box.height))
      least = min(least, (vec2(x, y) - pixel).length())
    }
  }

  least * shot.pixel
}
