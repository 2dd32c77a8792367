import browser
import ./art/costume
import ./art/pen { Pen }
import ./shapes/bands { band_around }
import ./shapes/vector { height, width, xy }
import ./stripes/grow { coat_for }
import ./stripes/samples

fn paint(canvas: HTMLCanvasElement) {
  pen = Pen.on(canvas, xy(width, height))
  bands = coat_for(samples.starter).stripes.map(stripe => band_around(stripe.dabs))
  costume.draw(pen, () => pen.fill_all(bands, costume.ink_color))
}

view Page() {
  <main>
    <h1>"Stripes for the Zebra Suit"</h1>
    <div class="mat">
      <canvas role="img" aria-label="The suit" on.mount={paint(element)}></canvas>
    </div>
  </main>
}
