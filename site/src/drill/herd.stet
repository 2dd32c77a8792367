// The real zebras, each of which wears a design from an earlier drill.
import json { Json }
import ../stripes/design { Design }
import ../stripes/samples

const names: List<Text> = [
  "Humbug", "Barcode", "Half-done", "Dizzy", "Domino", "Pinstripe", "Licorice", "Piano",
  "Crosswalk", "Ziggy", "Referee", "Marble", "Inkwell", "Zelda", "Ripple", "Tuxedo",
]

pub data Zebra { key number: Size, design: Design }
pub Zebra is Json

// The names come round again, as Humbug 2 and so on.
pub fn Zebra.name(self) -> Text {
  (name, round) = (names[@number % names.size], @number / names.size + 1)
  if round == 1 { name } else { "{name} {round}" }
}

// The newest zebra is last.
pub type Herd { pub readonly zebras: List<Zebra> = [], ever_born: Size = 0 }
pub Herd is Json

pub fn Herd.wearing(designs: [Design]) -> Herd {
  var herd = Herd {}
  for design in designs { _ = herd.welcome(design) }
  herd
}

pub fn Herd.founders() -> Herd {
  Herd.wearing([samples.plains, samples.grevys, samples.quagga, samples.whorl])
}

// Gives the design to a new zebra, unless it's blank or another zebra wears it already.
pub fn Herd.welcome(edit self, design: Design) -> Zebra? {
  claim (result is none) == (design.is_blank() or old @zebras.any(zebra => zebra.design == design))
  claim match result {
    some(zebra) => zebra.design == design and @zebras == old @zebras + [zebra]
    none => @zebras == old @zebras
  }

  if design.is_blank() or @zebras.any(zebra => zebra.design == design) { return none }
  zebra = Zebra { number: @ever_born, design }
  @ever_born += 1
  @zebras.push(zebra)
  zebra
}

pub fn Herd.retire(edit self, number: Size) { @zebras.retain(zebra => zebra.number != number) }

// Puts a retired zebra back in its old place.
pub fn Herd.bring_back(edit self, zebra: Zebra) {
  if @zebras.any(other => other.number == zebra.number or other.design == zebra.design) { return }
  @zebras.insert(@zebras.count(other => other.number < zebra.number), zebra)
}
