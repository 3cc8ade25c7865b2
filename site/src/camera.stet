// The part of the world that the window shows.
import shading { Camera2d, Vec2, mix, smoothstep, vec2 }
import ./bike { Bike }
import ./trail

// The least of the world that's shown, across and up, for the whole bike and for a close-up.
const wide_view = vec2(340, 280)
const close_view = vec2(190, 150)

// The camera keeps pace with the bike, but eases toward its `height` and its `speed`.
pub type Camera { height: F32, speed: F32 = 0, closeness: F32 = 0 }

pub fn Camera.new(bike: Bike) -> Camera { Camera { height: bike.rear.hub.y } }

pub fn Camera.follow(edit self, bike: Bike, is_close: Bool, seconds: F32) {
  @closeness = shading.saturate(@closeness + (if is_close { seconds } else { -seconds }) * 1.6)
  @height =
    mix(@height, mix(low_point(bike), bike.rear.hub.y, @closeness), seconds * mix(5, 9, @closeness))
  @speed = mix(@speed, bike.speed(), seconds * 1.2)
}

// On a drop, the camera watches where the front wheel is going, so that the landing is in view.
fn low_point(bike: Bike) -> F32 {
  landing = bike.front.hub.y + min(bike.front.velocity.y, 0) * 0.2
  mix(bike.rear.hub.y, min(bike.rear.hub.y, landing), 0.8)
}

// It pulls back as she speeds up, and looks behind her, where the prints and the arcs are.
pub fn Camera.shot(self, bike: Bike, pixels: Vec2, time: F32) -> Shot {
  closeness = smoothstep(0, 1, @closeness)
  least = wide_view.mix(close_view, closeness) * (1 + smoothstep(120, 380, @speed) * 0.22)
  pixel = max(least.x / pixels.x, least.y / pixels.y)
  size = pixels * pixel
  ahead = mix(50, -12, closeness) - (size.x - least.x) * 0.14
  above = mix(38, 2, closeness) + (size.y - mix(wide_view.y, close_view.y, closeness)) * 0.12
  Shot { center: vec2(bike.rear.hub.x + ahead, @height + above), size, pixel, time }
}

// `pixel` is the size of one of the screen's pixels, in grains.
pub data Shot { center: Vec2, size: Vec2, pixel: F32, time: F32 }

// The camera's height is negative, since y runs up in this world.
pub fn Shot.camera(self) -> Camera2d {
  Camera2d { top_left: @center + @size * vec2(-0.5, 0.5), size: @size * vec2(1, -1) }
}

pub fn Shot.first_column(self) -> Int { trail.column_at(@center.x - @size.x / 2) - 2 }

pub fn Shot.last_column(self) -> Int { trail.column_at(@center.x + @size.x / 2) + 2 }

// How much of a pixel a shape covers, given the distance to its edge, which is negative inside.
pub fn Shot.coverage(self, distance: F32) -> F32 { shading.saturate(0.5 - distance / @pixel) }
