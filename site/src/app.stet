import browser
import ./paint/brush
import ./paint/contour { Contour }
import ./paint/leaf
import ./paint/tabletop
import ./rules/packing { Packing }
import ./rules/parcel { Parcel }

fn paint_table(canvas: HTMLCanvasElement) {
  if canvas.get_context("2d") is some(pen) { tabletop.paint(pen) }
}

fn paint_roll(canvas: HTMLCanvasElement) {
  pen = canvas.get_context("2d") else return
  shape = Contour.of(Parcel(Packing.by_hand(1)).outline())
  brush.begin_scene(pen)
  leaf.paint_shadow(pen, shape)
  leaf.paint(pen, shape, 0.0, 0.0)
}

view Page() {
  <main class="dark">
    <h1>"Tying a Soft Rice Cake"</h1>
    <div class="stage">
      <canvas
        width="1800"
        height="1080"
        aria-hidden="true"
        on.mount={paint_table(element)}
      ></canvas>
      <canvas
        id="roll"
        width="1800"
        height="1080"
        role="img"
        aria-label="The roll"
        on.mount={paint_roll(element)}
      ></canvas>
    </div>
  </main>
}
