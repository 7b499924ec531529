import ../rules/things { Thing }
import ./belongings
import ./buildings
import ./creatures
import ./nature
import ./paint { Layer }

// All of a thing's drawing but its strokes, which things.marks places on top.
pub table drawing(thing: Thing) -> List<Layer> {
  :parasol    => belongings.parasol()
  :boat       => belongings.boat()
  :kettle     => belongings.kettle()
  :banner     => belongings.banner()
  :scarecrow  => belongings.scarecrow()
  :gong       => belongings.gong()
  :bridge     => buildings.bridge()
  :well       => buildings.well()
  :waterwheel => buildings.waterwheel()
  :gate       => buildings.gate()
  :teahouse   => buildings.teahouse()
  :lantern    => buildings.lantern()
  :cat        => creatures.cat()
  :tortoise   => creatures.tortoise()
  :snake      => creatures.snake()
  :heron      => creatures.heron()
  :snail      => creatures.snail()
  :squirrel   => creatures.squirrel()
  :mushroom   => nature.mushroom()
  :stream     => nature.stream()
  :pine       => nature.pine()
  :pumpkin    => nature.pumpkin()
  :mountain   => nature.mountain()
  :fern       => nature.fern()
}
