import site
import widgets/tooltips { Tooltips }
import ./album
import ./game
import ./keys
import ./shelf
import ./views/diary { Diary }
import ./views/scene { Scene }
import ./views/signpost { Signpost }
import ./views/sketch { Sketch }
import ./views/tray { Tray }

const config = site.Config { base: "./" }

// Nothing else writes to the browser's storage.
claim never uses Storage.set except [album.keep, shelf.keep]

view Page() {
  <main class="game light" on.keydown={keys.press(event)}>
    <Signpost/>
    <Sketch/>
    <div class="easel"><Scene key={game.id}/></div>
    <Tray key={game.id}/>
    <Diary/>
    <Tooltips/>
  </main>
}
