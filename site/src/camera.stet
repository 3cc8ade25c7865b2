// The part of the world that the window shows.
import shading { Camera2d, Vec2, vec2 }
import ./trail

// `pixel` is the size of one of the screen's pixels, in grains.
pub data Shot { center: Vec2, size: Vec2, pixel: F32, time: F32 }

// The camera's height is negative, since y runs up in this world.
pub fn Shot.camera(self) -> Camera2d {
  Camera2d { top_left: @center + @size * vec2(-0.5, 0.5), size: @size * vec2(1, -1) }
}

pub fn Shot.first_column(self) -> Int { trail.column_at(@center.x - @size.x / 2) - 2 }

pub fn Shot.last_column(self) -> Int { trail.column_at(@center.x + @size.x / 2) + 2 }

// How much of a pixel a shape covers, given the distance to its edge, which is negative inside.
pub fn Shot.coverage(self, distance: F32) -> F32 { shading.saturate(0.5 - distance / @pixel) }
