import site
import ./game
import ./views/diary { Diary }
import ./views/scene { Scene }
import ./views/sketch { Sketch }
import ./views/tray { Tray }

const config = site.Config { base: "./" }

view Page() {
  <main class="game light">
    <header><h1>"Directions Without Words"</h1></header>
    <Sketch/>
    <div class="easel"><Scene key={game.number}/></div>
    <Tray key={game.number}/>
    <Diary/>
  </main>
}
