// The second step: the suit is cut into its parts, to see that the stripes match up.
import browser
import icons { Icon }
import ../art/pattern
import ../art/pen { Pen }
import ../shapes/layout { Layout }
import ../shapes/sheet { svg_of }
import ../shapes/vector { Vector, height, ramp, width, xy }
import ../state/screen
import ../state/steps
import ../state/studio
import ./controls { Slider, place_of }

const opening_ms = 700.0

pub view Seams() {
  var canvas: HTMLCanvasElement? = none
  var percent_apart = 0
  var pointer: Vector? = none
  var chosen_seam: Int? = none
  var followed_pair = 0  // They're numbered from 1.

  live layout = Layout.of(studio.coat)
  live pairs = @layout.pairs_in_order()
  live apart = F64(@percent_apart) / 100.0
  live pointed_at = if @pointer is some(place) { @layout.stripe_at(place, @apart) } else { none }
  live picked: List<Int> = match (@pointed_at, @chosen_seam) {
    (some(stripe), _) => [stripe]
    (none, some(seam)) => @layout.seams[seam].pairs.map(pair => pair.stripe)
    (none, none) => if @pairs.get(@followed_pair - 1) is some(pair) { [pair.stripe] } else { [] }
  }

  task paint {
    restart on @canvas is none, @layout, @apart, @picked, screen.size

    element = @canvas else return
    pattern.draw(Pen.on(element, xy(width, height)), @layout, @apart, @picked)
  }

  action pull_apart() {
    restart if running

    if screen.is_still() { @percent_apart = 100 }
    start = await Window.next_frame()
    while @percent_apart < 100 {
      elapsed = await Window.next_frame() - start
      @percent_apart = (ramp(elapsed, 0.0, opening_ms) * 100.0).to_int_clamped(0, 100)
    }
  }

  <div class="workspace">
    <div class="mat">
      <div class="sheet">
        <canvas
          role="img"
          aria-label="The five parts of the suit, with threads between their stripes"
          on.mount={
            @canvas = element
            pull_apart()
          }
          on.pointerdown={@pointer = place_of(event)}
          on.pointermove={@pointer = place_of(event)}
          on.pointerleave={if not event.touch { @pointer = none }}
        ></canvas>
      </div>
    </div>
    <aside class="panel">
      <section>
        <Summary pairs={@pairs.size}/>
        <Slider
          label="Pull apart"
          low={0}
          high={100}
          amount={@percent_apart}
          on.slide={
            pull_apart.stop()
            @percent_apart = value
          }
        />
        <Slider
          label="Follow a pair"
          low={0}
          high={@pairs.size}
          amount={@followed_pair}
          is_disabled={@pairs.is_empty()}
          on.slide={(@followed_pair, @chosen_seam, @pointer) = (value, none, none)}
        />
      </section>
      <section>
        <SeamList
          layout={@layout}
          chosen={edit @chosen_seam}
          on.choose={(@followed_pair, @pointer) = (0, none)}
        />
        <p class="hint">
          "These are the parts for one side. The other side is their mirror image."
        </p>
      </section>
      <footer>
        <button
          on.click={Files.download(
            File([svg_of(@layout)], "zebra-suit.svg", type: "image/svg+xml")
          )}
        >
          <Icon name={icons.download}/>"Save the pattern"
        </button>
        <button class="primary" on.click={steps.go_to(:trot)}>
          "Trot past the herd"<Icon name={icons.arrow_right}/>
        </button>
      </footer>
    </aside>
  </div>
}

view Summary(pairs: Int) {
  <h2 class="tally">"{pairs.with_noun("matched pair", "matched pairs")}"</h2>
  <p class="hint">
    if pairs == 0 {
      "No stripe reaches a seam yet. Brush some onto the suit first."
    } else {
      "A thread ties each stripe that reaches a seam to its one partner on the other side. Point at a stripe to follow it across."
    }
  </p>
}

view SeamList(layout: Layout, edit chosen: Int?, on.choose) {
  <ul class="seams">
    for number, paired in layout.seams key number {
      (first, second) = paired.seam.parts
      <li>
        <button
          class="plain"
          aria-pressed={@chosen == number}
          on.click={
            @chosen = if @chosen == number { none } else { number }
            on.choose()
          }
        >
          <span>"{first.label} to {second.label.lower_ascii()} "</span>
          <b>{paired.pairs.size.with_noun("pair", "pairs")}</b>
        </button>
      </li>
    }
  </ul>
}
