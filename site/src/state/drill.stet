// The herd, and the drill that's being run past it.
import storage
import widgets/toasts
import ../drill/herd { Herd, Zebra }
import ../drill/likeness { Look }
import ../drill/lineup { Lineup, Watcher, most_watchers }
import ../shapes/hide { Hide }
import ../stripes/design { Design }
import ../stripes/grow { coat_for }
import ./screen
import ./studio

live saved = storage.slot("herd", Herd.founders())

pub live zebras = @saved.value.zebras

// Tracing a coat takes a moment, so each is kept once it's been done.
pub var hides = Map<Design, Frozen<Hide>>()
var last_traced_frame = 0.0

pub var cast: Lineup? = none
pub var seconds = 0.0

// The zebra that was given the costume's design, when the drill ended.
pub var newcomer: Zebra? = none

pub live is_over = @cast is some(cast) and @seconds >= cast.course().seconds()

// The watchers that have made up their minds.
pub live judges: List<Watcher> = if @cast is some(cast) {
  cast.watchers[..@judge_count]
} else {
  []
}

live judge_count = if @cast is some(cast) { cast.course().judged_by(@seconds) } else { 0 }

pub live speaker: Watcher? = if @cast is some(cast) and @speaker_position is some(position) {
  cast.watchers[position]
} else {
  none
}

live speaker_position = @cast?.course().speaker_at(@seconds)

// Someone who has asked for less motion goes straight to the end, and can still choose to watch.
pub action trot(is_asked_for: Bool) {
  restart if running

  (@cast, @seconds, @newcomer) = (none, 0.0, none)
  @cast = await line_up(studio.design)
  if screen.is_still() and not is_asked_for { finish() }
  var last_frame = await Window.next_frame()
  while not @is_over {
    now = await Window.next_frame()

    // A hidden tab gets no frames, so a long gap counts as a short one.
    @seconds += min(now - last_frame, 250.0) / 1000.0
    last_frame = now
    if @is_over { finish() }
  }
}

// Ends the drill, and gives its design to a new zebra.
pub fn finish() {
  lined_up = @cast else return
  @seconds = lined_up.course().seconds()
  if welcome(lined_up.design) is some(zebra) { @newcomer = zebra }
}

pub fn welcome(take design: Design) -> Zebra? { @saved.change(it => it.welcome(design)) }

fn line_up(take design: Design) -> Lineup {
  look = Look.of(design)
  costume = Frozen.of(Hide.of(studio.coat))
  var watchers = List<Watcher>()
  for zebra in copy @zebras[max(@zebras.size - most_watchers, 0)..] {
    hide = await hide_for(zebra.design)
    watchers.push(Watcher { zebra, hide, likeness: Look.of(zebra.design).likeness_to(look) })
  }

  Lineup { design, costume, watchers }
}

// Only one coat is traced in any frame, so that a large herd doesn't freeze the page.
pub fn hide_for(design: Design) -> Frozen<Hide> {
  while not @hides.has(design) {
    frame = await Window.next_frame()
    if replace(edit @last_traced_frame, frame) != frame { break }
  }

  if @hides.get(design) is some(known) { return known }
  traced = Frozen.of(Hide.of(coat_for(design)))
  @hides[design] = traced
  traced
}

pub action retire(zebra: Zebra) {
  overlap if running

  @saved.change(it => it.retire(zebra.number))
  if await toasts.show_with_button("{zebra.name()} has gone to another zoo.", "Bring back") {
    @saved.change(it => it.bring_back(zebra))
  }
}
