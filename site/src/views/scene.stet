// The sheet that the game is played on.
import browser
import ../art/sheet { Sheet }
import ../game
import ./ink { Bleeding }
import ./landscape { Haze }
import ./painting { Painting }
import ./stage { Stage }

var sheet = sheet_for_window()

// site/layouts.css chooses it, with the rest of the layout.
fn sheet_for_window() -> Sheet {
  name = window.get_computed_style(document.element("html")).get_property_value("--sheet")
  Sheet.from_name(name.trim()) else panic("the layout names no sheet")
}

task follow_window {
  loop {
    await Window.wait_for(["resize"])
    @sheet = sheet_for_window()
  }
}

pub view Scene() {
  <div class="scene" style.--shape={@sheet.size().x / @sheet.size().y}>
    <svg id="painting" viewBox="0 0 {@sheet.size().svg()}" role="group" aria-label="The village">
      <defs><Bleeding/><Haze/></defs>
      <Painting
        number={game.id.village}
        puzzle={game.plan.puzzle}
        sheet={@sheet}
        walks={game.walks}
        under_way={game.turns_done.map(it => it.leg)}
      />
    </svg>
    <svg viewBox="0 0 {@sheet.size().svg()}" aria-hidden="true"><Stage sheet={@sheet}/></svg>
  </div>
}
