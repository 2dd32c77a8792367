// Every zebra in the herd, with what it made of the costume.
import browser
import icons { Icon }
import ../art/pen { Pen }
import ../art/zebra
import ../drill/herd { Zebra }
import ../drill/lineup { most_watchers }
import ../shapes/pose
import ../shapes/vector { height, width, xy }
import ../state/drill
import ../state/steps

pub view Shelf() {
  <section aria-label="The herd">
    <ul class="shelf" tabindex="-1">
      for member in drill.zebras { <Card member={member}/> }
    </ul>
    if drill.zebras.size > most_watchers {
      <p class="hint">"The newest {most_watchers} zebras come out to watch."</p>
    }
  </section>
}

view Card(member: Zebra) {
  live judge = drill.judges.first_where(judge => judge.zebra.number == member.number)

  fn paint(canvas: HTMLCanvasElement) {
    // A zebra that isn't watching waits its turn, so that tracing it doesn't hold up the drill.
    await until drill.hides.has(member.design) or drill.is_over
    hide = await drill.hide_for(member.design)
    zebra.draw(Pen.on(canvas, xy(width, height)), hide, pose.trotting(0.0, 0.0, nod: 0.0))
  }

  <li class.fooled={@judge?.is_fooled() == true}>
    <canvas
      role="img"
      aria-label="{member.name()}'s stripes"
      on.mount={await paint(element)}
    ></canvas>
    <div>
      <h3>{member.name()}</h3>
      <p class="verdict">
        if @judge is some(judge) {
          "{judge.likeness}% alike, {if judge.is_fooled() { "fooled" } else { "not fooled" }}"
        } else if drill.newcomer?.number == member.number {
          "Just arrived"
        }
      </p>
      <div class="row">
        <button
          class="small"
          aria-label="Try on {member.name()}'s stripes"
          on.click={steps.try_on(member)}
        >
          "Try on"
        </button>
        <button
          class="small ghost icon"
          aria-label="Send {member.name()} to another zoo"
          title="Send to another zoo"
          on.click={drill.retire(member)}
        >
          <Icon name={icons.trash_2}/>
        </button>
      </div>
    </div>
  </li>
}
