// The canvas, and the taps and drags on it.
import browser
import shading { Vec2, vec2 }
import extra/gestures
import ./play

// Converts from the screen's pixels to shares of the canvas that the event happened on.
fn in_window(x: F64, y: F64, event: PointerEvent) -> Vec2 {
  vec2(F32(x / max(event.width, 1.0)), F32(y / max(event.height, 1.0)))
}

fn steer(motion: gestures.Motion, event: PointerEvent) {
  (at, moved) = (in_window(motion.x, motion.y, event), in_window(motion.dx, motion.dy, event))
  play.ask(:steer(at, moved, F32(motion.scale)))
}

pub view Plain() {
  var pointers = gestures.Pointers.new()
  var pressed_at: Vec2? = none

  fn press(event: PointerEvent) {
    // The other buttons are the browser's. A finger or a pen counts as the main one.
    if event.button != 0 { return }
    @pointers.press(event)

    // A second finger ends the drag, so the one that's left after a pinch doesn't turn the wind.
    @pressed_at = if @pointers.count() == 1 { in_window(event.x, event.y, event) } else { none }
  }

  fn move(event: PointerEvent) {
    motion = @pointers.move(event) else return
    if motion.pointer_count > 1 {
      steer(motion, event)
    } else if @pressed_at is some(from) {
      play.ask(:drag(from, in_window(event.x, event.y, event)))
    }
  }

  <canvas
    role="img"
    aria-label="A storybook savanna, where giraffes browse among acacias and amber scent drifts on the wind."
    on.mount={play.show_on(element)}
    on.pointerdown={press(event)}
    on.pointermove={move(event)}
    on.pointerup={if @pointers.lift(event) { play.ask(:tap(in_window(event.x, event.y, event))) }}
    on.wheel.prevent={steer(gestures.wheel(event, always_zooms: true), event)}
    on.pointercancel={@pointers.cancel(event)}
  ></canvas>
}
