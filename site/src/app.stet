import site
import widgets/tooltips { Tooltips }
import ./game
import ./keys
import ./views/diary { Diary }
import ./views/scene { Scene }
import ./views/signpost { Signpost }
import ./views/sketch { Sketch }
import ./views/tray { Tray }

const config = site.Config { base: "./" }

view Page() {
  <main class="game light" on.keydown={keys.press(event)}>
    <Signpost/>
    <Sketch/>
    <div class="easel"><Scene key={game.number}/></div>
    <Tray key={game.number}/>
    <Diary/>
    <Tooltips/>
  </main>
}
