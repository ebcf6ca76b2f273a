// The canvas, and the taps, holds and drags on it.
import browser
import shading { Vec2, vec2 }
import extra/gestures
import ./play

const time_to_hold = 500ms

// Converts from the screen's pixels to shares of the canvas that the event happened on.
fn in_window(x: F64, y: F64, event: PointerEvent) -> Vec2 {
  vec2(F32(x / max(event.width, 1.0)), F32(y / max(event.height, 1.0)))
}

fn steer(motion: gestures.Motion, event: PointerEvent) {
  (at, moved) = (in_window(motion.x, motion.y, event), in_window(motion.dx, motion.dy, event))
  play.ask(:steer(at, moved, F32(motion.scale)))
}

pub view Plain() {
  var pointers = gestures.Pointers.new()
  var pressed_at: Vec2? = none
  var has_held = false

  action hold_still(at: Vec2) {
    restart if running

    @has_held = false
    play.ask(:press(at))
    await sleep(time_to_hold)
    @has_held = true
    play.ask(:hold)
  }

  fn press(event: PointerEvent) {
    // The other buttons are the browser's. A finger or a pen counts as the main one.
    if event.button != 0 { return }
    @pointers.press(event)

    // A second finger ends the drag, so the one that's left after a pinch doesn't turn the wind.
    @pressed_at = if @pointers.count() == 1 { in_window(event.x, event.y, event) } else { none }
    if @pressed_at is some(at) { hold_still(at) } else { hold_still.stop() }
  }

  fn move(event: PointerEvent) {
    motion = @pointers.move(event) else return
    hold_still.stop()
    if motion.pointer_count > 1 {
      steer(motion, event)
    } else if @pressed_at is some(from) {
      play.ask(:drag(from, in_window(event.x, event.y, event)))
    }
  }

  fn lift(event: PointerEvent) {
    hold_still.stop()
    if @pointers.lift(event) { play.ask(:tap(in_window(event.x, event.y, event))) }
  }

  // A browser may follow a held finger with a click, on the card that has just opened under it.
  <canvas
    role="img"
    aria-label="A storybook savanna, where giraffes browse among acacias and amber scent drifts on the wind."
    on.mount={play.show_on(element)}
    on.pointerdown={press(event)}
    on.pointermove={move(event)}
    on.pointerup={lift(event)}
    on.wheel.prevent={steer(gestures.wheel(event, always_zooms: true), event)}
    on.pointercancel={
      hold_still.stop()
      @pointers.cancel(event)
    }
    on.touchend={if @has_held { event.prevent_default() }}
    on.contextmenu={if event.touch { event.prevent_default() }}
  ></canvas>
}
