// Which part of the picture the window shows.
import shading { Camera2d, Vec2, clamp, vec2 }

// `aspect` is the window's width over its height.
pub type Camera { aspect: F32 = 1.6 }

pub fn Camera.new() -> Camera { Camera {} }

pub fn Camera.resize(edit self, aspect: F32) { @aspect = aspect }

// A wide window shows the whole plain. A narrow one would make everything tiny, so it shows a part.
pub fn Camera.view(self) -> Camera2d {
  height = clamp(51 / @aspect, 31.5, 42)
  size = vec2(height * @aspect, height)
  Camera2d { top_left: vec2(size.x / -2, -1.5 - height * 0.85), size }
}

// The place in the picture for a place in the window, which runs from (0, 0) to (1, 1).
pub fn Camera.to_picture(self, at: Vec2) -> Vec2 { @view().top_left + at * @view().size }
