// How the ear on the stage answers the pointer: it's dragged, flicked, pinched and zoomed.
import extra/gestures { Motion }
import ../rules/ear { Place }
import ../shapes/cob { Camera }
import ../shapes/polygon { Point }
import ./frames { Stopwatch, prefers_stillness }

// A spin slows down at this rate, so a speed of this many radians a second turns the ear by one.
const friction = 4.0

// What the ear does by itself. A spin's speed is in radians a second.
type Drift = still | spinning(speed: F64) | seeking(place: Place, seconds_left: F64)

pub helper turntable() {
  pub var camera = Camera()
  var drift = Drift.still
  var pointers = gestures.Pointers.new()
  var flick = gestures.Flick.new()

  task move_by_itself {
    run while @drift != :still

    var stopwatch = Stopwatch()
    loop { coast(await stopwatch.tick()) }
  }

  fn coast(seconds: F64) {
    match @drift {
      :still => {}
      :spinning(speed) => {
        slower = speed * (-friction * seconds).exp()
        @camera.roll((speed - slower) / friction)
        @drift = if slower.abs() < 0.03 { :still } else { :spinning(slower) }
      }
      :seeking(place, seconds_left) => {
        is_last = seconds >= seconds_left
        @camera.approach(place, if is_last { 1.0 } else { 1.0 - (-14.0 * seconds).exp() })
        @drift = if is_last { :still } else { :seeking(place, seconds_left - seconds) }
      }
    }
  }

  pub fn roll(angle: F64) {
    if prefers_stillness() { @camera.roll(angle) } else { @drift = :spinning(angle * friction) }
  }

  pub fn face(place: Place) {
    @drift = :seeking(place, if prefers_stillness() { 0.0 } else { 0.45 })
  }

  pub fn roll_in(place: Place) {
    @camera.approach(place, 1.0)
    if prefers_stillness() { return }
    @camera.roll(-1.5)
    roll(1.5)
  }

  pub fn magnify(factor: F64) { @camera.magnify(factor, cob.stage_width / 2.0) }

  pub fn press(event: PointerEvent) {
    if event.button != 0 { return }
    @drift = :still
    @flick = gestures.Flick.new()
    @pointers.press(event)
  }

  pub fn move(event: PointerEvent) {
    motion = @pointers.move(event) else return
    @flick.add(motion, event.time_stamp)
    follow(motion, event)
  }

  // Returns the kernel that was clicked, if this was a click and not a drag.
  pub fn lift(event: PointerEvent) -> Place? {
    was_dragged = @pointers.count() == 1
    if @pointers.lift(event) {
      return @camera.place_at(Point { x: event.x * to_stage(event), y: event.y * to_stage(event) })
    }

    if was_dragged
        and not prefers_stillness()
        and @flick.speed(event.time_stamp) is some((_, down)) {
      @drift = :spinning((down * 11.0 * to_stage(event) / @camera.zoom).clamp(-25.0, 25.0))
    }

    none
  }

  pub fn cancel(event: PointerEvent) { @pointers.cancel(event) }

  // A plain wheel is left to scroll the page.
  pub fn wheel(event: PointerEvent) {
    if not event.ctrl and not event.meta { return }
    event.prevent_default()
    follow(gestures.wheel(event), event)
  }

  fn follow(motion: Motion, event: PointerEvent) {
    @camera.drag(motion.dx * to_stage(event), motion.dy * to_stage(event))
    @camera.magnify(motion.scale, motion.x * to_stage(event))
  }
}

// The stage is drawn at any size, so this converts an event's pixels to the stage's units.
fn to_stage(event: PointerEvent) -> F64 { cob.stage_width / max(event.width, 1.0) }
