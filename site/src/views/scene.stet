// The sheet that the game is played on.
import ../art/sheet { Sheet }
import ../game
import ./ink { Bleeding }
import ./landscape { Haze }
import ./painting { Painting }
import ./stage { Stage }

var sheet = sheet_for_window()

fn sheet_for_window() -> Sheet {
  if Window.matches_media("(max-width: 600px) and (orientation: portrait)") { :tall } else { :wide }
}

task follow_window {
  loop {
    await Window.wait_for(["resize"])
    @sheet = sheet_for_window()
  }
}

pub view Scene() {
  <div class="scene" style.--shape={@sheet.size().x / @sheet.size().y}>
    <svg id="painting" viewBox="0 0 {@sheet.size().svg()}" role="group" aria-label="The village">
      <defs><Bleeding/><Haze/></defs>
      <Painting
        number={game.id.village}
        puzzle={game.plan.puzzle}
        sheet={@sheet}
        walks={game.walks}
        under_way={game.turns_done.map(it => it.leg)}
      />
    </svg>
    <svg viewBox="0 0 {@sheet.size().svg()}" aria-hidden="true"><Stage sheet={@sheet}/></svg>
  </div>
}
