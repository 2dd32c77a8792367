// The third step: the keeper trots past the herd.
import browser
import icons { Icon }
import widgets/toasts
import ../art/paddock
import ../art/parade
import ../art/pen { Pen }
import ../shapes/vector { xy }
import ../state/drill
import ../state/screen
import ../state/steps
import ./shelf { Shelf }

pub view Trotting() {
  var canvas: HTMLCanvasElement? = none

  task paint {
    restart on @canvas is none, drill.cast is none, drill.seconds, screen.size

    element = @canvas else return
    width = paddock.height * F64(element.client_width) / F64(max(element.client_height, 1))
    pen = Pen.on(element, xy(width, paddock.height))
    if drill.cast is some(cast) { parade.draw(pen, width, cast, drill.seconds) }
  }

  fn take_photo() {
    element = @canvas else return
    if await element.blob("image/png") is some(photo) {
      Files.download(File([photo], "escape-drill.png", type: "image/png"))
    } else {
      toasts.show("This browser couldn't take the photo.", kind: :error)
    }
  }

  <div class="drill">
    <canvas
      id="paddock"
      role="img"
      aria-label="The keeper, trotting past the zebras"
      on.mount={@canvas = element}
    ></canvas>
    <div class="report">
      <div role="status"><Report/></div>
      <div class="buttons">
        <button disabled={drill.cast is none} on.click={await take_photo()}>
          <Icon name={icons.camera}/>"Take a photo"
        </button>
        <button
          class="primary"
          disabled={drill.cast is none}
          on.click={if drill.is_over { drill.trot(true) } else { drill.finish() }}
        >
          if drill.is_over {
            <Icon name={icons.rotate_ccw}/>"Trot again"
          } else {
            <Icon name={icons.fast_forward}/>"Skip to the end"
          }
        </button>
        <button on.click={steps.go_to(:cut)}>"Cut it out"<Icon name={icons.arrow_right}/></button>
      </div>
    </div>
    <Shelf/>
  </div>
}

view Report() {
  live fooled = drill.judges.count(judge => judge.is_fooled())

  if not drill.is_over {
    <h2 class="tally">
      if drill.cast is none { "Zipping up…" } else { "Act natural…" }
    </h2>
    <p class="hint">"A zebra follows you if your stripes are at least half like its own."</p>
    if drill.speaker is some(speaker) {
      <span class="sr-only">"{speaker.zebra.name()} says: {speaker.remark()}"</span>
    }
  } else {
    <h2 class="tally">
      if drill.judges.is_empty() {
        "There was nobody to fool"
      } else {
        "You fooled {@fooled} of {drill.judges.size.with_noun("zebra", "zebras")}"
      }
    </h2>
    <p class="hint">
      if drill.newcomer is some(zebra) {
        "{zebra.name()} has joined the herd, wearing this design."
      } else {
        "Change your stripes and trot again, and a new zebra will wear them."
      }
    </p>
  }
}
