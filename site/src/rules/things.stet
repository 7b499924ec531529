// The six strokes, and the things that a village is made of.

pub table Stroke | label: Str {
  arch           | "arch"
  ripple         | "ripple"
  line           | "tall line"
  ring           | "ring"
  peak           | "peak"
  curl           | "curl"
}

// A greeting is what the traveler does on getting there.
pub table Thing | label: Str   | greeting: Str {
  bridge        | "bridge"     | "admire the bridge from both ends"
  cat           | "cat"        | "regard a stretching cat, politely"
  tortoise      | "tortoise"   | "wait for the tortoise to speak first"
  mushroom      | "mushroom"   | "compare hats with a mushroom"
  parasol       | "parasol"    | "borrow the shade of a parasol"
  boat          | "boat"       | "wave to an empty boat"
  stream        | "stream"     | "listen to the stream"
  kettle        | "kettle"     | "watch the smoke from a kettle"
  snake         | "snake"      | "greet a snake, from a distance"
  banner        | "banner"     | "salute somebody's banner"
  pine          | "pine"       | "stand up straighter beside the pine"
  heron         | "heron"      | "try the heron's way of standing"
  scarecrow     | "scarecrow"  | "show the sketch to a scarecrow"
  well          | "well"       | "say hello to the well, and it answers"
  waterwheel    | "waterwheel" | "grow dizzy at the waterwheel"
  gong          | "gong"       | "manage not to strike the gong"
  gate          | "moon gate"  | "peer through the moon gate"
  pumpkin       | "pumpkin"    | "congratulate a pumpkin"
  teahouse      | "teahouse"   | "wipe their feet at the teahouse"
  mountain      | "mountain"   | "feel small below the mountain"
  lantern       | "lantern"    | "warm their hands at the lantern"
  snail         | "snail"      | "give way to a snail"
  fern          | "fern"       | "wait a while for the fern to unroll"
  squirrel      | "squirrel"   | "are scolded by a squirrel"
}

// A stroke's place in a drawing. It can be moved and resized, but never bent, turned or flipped.
pub data Mark { stroke: Stroke, x: Int, y: Int, percent: Int }

fn mark(stroke: Stroke, x: Int, y: Int, percent: Int) -> Mark { Mark { stroke, x, y, percent } }

// The painter and the traveler both read this table, so a thing matches just what's drawn in it.
pub table marks(thing: Thing) -> List<Mark> {
  :bridge     => [mark(:arch, 0, 8, 122)]
  :cat        => [mark(:arch, -2, 4, 72), mark(:curl, 37, -14, 52)]
  :tortoise   => [mark(:arch, 4, 6, 85)]
  :mushroom   => [mark(:arch, -4, -18, 88)]
  :parasol    => [mark(:arch, 0, -28, 92), mark(:line, 0, 12, 60)]
  :boat       => [mark(:arch, 2, -10, 62), mark(:ripple, 0, 29, 105)]
  :stream     => [mark(:ripple, 0, 4, 125)]
  :kettle     => [mark(:ripple, 20, -32, 80)]
  :snake      => [mark(:ripple, 7, 14, 108)]
  :banner     => [mark(:line, -34, -6, 102), mark(:ripple, 12, -36, 90)]
  :pine       => [mark(:line, 0, -4, 100)]
  :heron      => [mark(:line, 3, 15, 60)]
  :scarecrow  => [mark(:peak, 0, -40, 56), mark(:line, 0, 13, 62)]
  :well       => [mark(:peak, 0, -32, 92), mark(:line, 0, -12, 52)]
  :waterwheel => [mark(:ring, 0, -12, 100), mark(:ripple, 0, 33, 105)]
  :gong       => [mark(:ring, 0, 0, 76)]
  :gate       => [mark(:ring, 0, 7, 86)]
  :pumpkin    => [mark(:ring, -4, 12, 78), mark(:curl, 10, -32, 50)]
  :teahouse   => [mark(:peak, 0, -22, 116)]
  :mountain   => [mark(:peak, -2, -16, 112)]
  :lantern    => [mark(:peak, 0, -35, 70), mark(:ring, 0, -7, 50)]
  :snail      => [mark(:curl, -6, 0, 84)]
  :fern       => [mark(:curl, 14, -22, 78)]
  :squirrel   => [mark(:curl, 26, -6, 88)]
}

pub fn Thing.has_shape(self, stroke: Stroke) -> Bool { marks(self).any(it => it.stroke == stroke) }

// A thing answers to every stroke that's drawn in it, and to no other.
claim every thing: Thing {
  every stroke: Stroke {
    thing.has_shape(stroke) == marks(thing).map(it => it.stroke).has(stroke)
  }
}

// Everything can be mimed, by a stroke that's drawn in it at half size or more.
claim every thing: Thing {
  any stroke: Stroke { thing.has_shape(stroke) }
}

claim every thing: Thing { marks(thing).all(it => it.percent >= 50) }

// Every gesture can be misunderstood.
claim every stroke: Stroke { Thing.all.count(thing => thing.has_shape(stroke)) >= 2 }

expect Thing.all.filter(thing => thing.has_shape(:arch))
  == [:bridge, :cat, :tortoise, :mushroom, :parasol, :boat]

expect Thing.all.all(thing => thing.greeting.contains(thing.label))
