// The canvas, and the pointer on it.
import browser
import ./keyboard
import ./order_list
import ./paint/picture { Picture }
import ./paint/tabletop
import ./rules/gaps { Gaps }
import ./rules/outline { mm, to_mm }
import ./scene
import ./scene { Point }
import ./session

const most_pixels_across = 2000
const below_the_roll = 46.0

pub view Worktop() {
  <div class="worktop">
    <canvas width="1800" height="1080" aria-hidden="true" on.mount={paint_table(element)}></canvas>
    <canvas
      id="roll"
      role="application"
      aria-label="The roll. Left and Right move along it, Down pulls, and Up eases."
      tabindex="0"
      on.keydown={keyboard.press_on_roll(event)}
      on.blur={session.stop()}
      on.mount={await keep_painted(element)}
      on.pointerdown={press(event)}
      on.pointermove={session.move_pointer(event.id, point_of(event))}
      on.pointerup={session.lift_pointer(event.id)}
      on.pointercancel={session.cancel_pointer(event.id)}
    ></canvas>
    if session.current.stage == :tying {
      <LeakingGaps/>
      <Marker/>
    }
    if not session.has_begun and session.tool == :tie {
      <p class="hint"><span class="fingertip"></span>"Press on the roll and pull down"</p>
    }
  </div>
}

// The gaps that would let water in. They keep below the roll as it's rolled.
view LeakingGaps() {
  live parcel = session.current.parcel
  live gaps = Gaps.on_the_table(@parcel).leaking()

  <ol
    class="gaps"
    aria-label="Gaps that would let water in"
    style.top="{scene.percent_down(session.current.rolled_by + below_the_roll)}%"
  >
    for i, gap in @gaps key i {
      <li
        style.left="{scene.percent_across(F64(gap.from))}%"
        style.right="{100.0 - scene.percent_across(F64(gap.to))}%"
      >
        <b>"{gap.length()} mm"</b>
        <span class="sr-only">", from {gap.from} to {gap.to} mm"</span>
      </li>
    }
  </ol>
}

// It shows only while the keyboard is in use.
view Marker() {
  <div class="marker" style.left="{scene.percent_across(to_mm(keyboard.marker))}%">
    <span role="status">
      "{keyboard.marker / mm} mm"
      if session.current.tie_in_hand() is some(tie) {
        ", {tie.fit(session.outline, session.order).name}"
      }
    </span>
  </div>
}

fn press(event: PointerEvent) {
  if event.button != 0 or order_list.is_rest_of_choice(event) { return }
  session.press_pointer(event.id, point_of(event))
}

fn point_of(event: PointerEvent) -> Point {
  Point { x: scene.left, y: scene.top }
    + Point { x: event.x, y: event.y } * (scene.width / event.width)
}

// A canvas is blank once the browser has lost its graphics and restored them.
fn paint_table(canvas: HTMLCanvasElement) {
  pen = canvas.get_context("2d") else return
  canvas.on_contextrestored(_ => tabletop.paint(pen))
  tabletop.paint(pen)
}

fn latest_picture() -> Picture {
  Picture { kitchen: session.current, shows_inside: session.shows_inside }
}

// Paints only in frames where something has changed, so that a roll at rest costs little.
fn keep_painted(canvas: HTMLCanvasElement) {
  pen = canvas.get_context("2d") else return
  canvas.on_contextrestored(_ => latest_picture().paint(pen))
  var painted: Picture? = none
  loop {
    latest = latest_picture()
    if fit_to_screen(canvas) or painted != latest {
      latest.paint(pen)
      painted = latest
    }

    _ = await Window.next_frame()
  }
}

// Gives the canvas a pixel for each of the screen's. Returns true if that wiped it.
fn fit_to_screen(canvas: HTMLCanvasElement) -> Bool {
  width =
    (F64(canvas.client_width) * window.device_pixel_ratio).to_int_clamped(1, most_pixels_across)
  height = (F64(width) * scene.height / scene.width).round().to_int_clamped(1, most_pixels_across)
  if width == canvas.width and height == canvas.height { return false }
  canvas.width = width
  canvas.height = height
  true
}
