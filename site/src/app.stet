import router
import site
import ./art/sheet { Sheet }
import ./rules/seeding { VillageNumber, puzzle_for }
import ./views/ink { Bleeding }
import ./views/landscape { Backdrop, Haze, Landmarks }

const config = site.Config { base: "./" }

fn requested_village() -> VillageNumber? {
  VillageNumber.of(try (try router.query("village")).to_int())
}

view Page() {
  live number: VillageNumber = requested_village() else 1
  live village = puzzle_for(@number).village

  <main>
    <svg viewBox="0 0 {Sheet.wide.size().svg()}" width="1000" role="group" aria-label="The village">
      <defs><Bleeding/><Haze/></defs>
      <Backdrop village={@village} sheet={:wide} seed={@number}/>
      <Landmarks village={@village} sheet={:wide} visited={[]}/>
    </svg>
  </main>
}
