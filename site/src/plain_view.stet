// The canvas, and the taps and drags on it.
import browser
import shading { Vec2, vec2 }
import extra/gestures
import ./play

fn in_window(event: PointerEvent) -> Vec2 {
  vec2(F32(event.x / max(event.width, 1.0)), F32(event.y / max(event.height, 1.0)))
}

pub view Plain() {
  var pointers = gestures.Pointers.new()
  var pressed_at = Vec2.zero()

  fn press(event: PointerEvent) {
    @pointers.press(event)
    @pressed_at = in_window(event)
  }

  fn move(event: PointerEvent) {
    if @pointers.move(event) is not none { play.ask(:drag(@pressed_at, in_window(event))) }
  }

  <canvas
    role="img"
    aria-label="A storybook savanna, where giraffes browse among acacias and amber scent drifts on the wind."
    on.mount={play.show_on(element)}
    on.pointerdown={press(event)}
    on.pointermove={move(event)}
    on.pointerup={if @pointers.lift(event) { play.ask(:tap(in_window(event))) }}
    on.pointercancel={@pointers.cancel(event)}
  ></canvas>
}
