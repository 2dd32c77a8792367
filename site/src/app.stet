import browser
import ./art/costume
import ./art/pen { Pen }
import ./shapes/vector { height, width, xy }

fn paint(canvas: HTMLCanvasElement) {
  costume.draw(Pen.on(canvas, xy(width, height)), () => {})
}

view Page() {
  <main>
    <h1>"Stripes for the Zebra Suit"</h1>
    <div class="mat">
      <canvas role="img" aria-label="The suit" on.mount={paint(element)}></canvas>
    </div>
  </main>
}
