fn Herd.roll_call(self) -> Text { @zebras.map(zebra => zebra.name()).join(", ") }

test "a design joins the herd once, and a blank suit never does" {
  var herd = Herd.founders()
  expect herd.welcome(samples.starter)?.name() == "Domino"
  expect herd.welcome(samples.starter) is none and herd.welcome(Design {}) is none
  expect herd.roll_call() == "Humbug, Barcode, Half-done, Dizzy, Domino"
}

test "a retired zebra keeps its name and its place" {
  var herd = Herd.founders()
  barcode = copy herd.zebras[1]
  herd.retire(barcode.number)
  _ = herd.welcome(samples.starter)
  expect herd.roll_call() == "Humbug, Half-done, Dizzy, Domino"
  herd.bring_back(barcode)
  herd.bring_back(barcode)
  expect herd.roll_call() == "Humbug, Barcode, Half-done, Dizzy, Domino"
}

expect Zebra { number: 17, design: Design {} }.name() == "Barcode 2"
