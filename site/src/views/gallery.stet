// The album, open at one of its pages.
import icons { Icon }
import widgets/dialog { Dialog }
import ../album
import ../art/sheet { Sheet }
import ../game
import ../navigation
import ../rules/seeding { PuzzleId }
import ./painting { Painting, title }

// Each picture is a whole village, so only a few are drawn at once.
const page_size = 6

pub view Gallery(on.close) {
  var page = (album.painted.find(game.id) else max(album.painted.size - 1, 0)) / page_size
  live page_count = album.painted.size.ceil_div(page_size)

  <Dialog class="gallery light" aria-label="Your album" on.close={on.close()}>
    <header>
      <h2>"Your album"</h2>
      <button class="ghost icon" aria-label="Close" on.click={on.close()}>
        <Icon name={icons.x}/>
      </button>
    </header>
    if album.painted.is_empty() {
      <p>"There's nothing here yet. Each traveler who arrives leaves you a painting."</p>
    }
    <div class="pictures">
      for i, id in album.painted if i / page_size == @page key id {
        <Picture
          id={id}
          on.choose={
            navigation.go_to(id)
            on.close()
          }
        />
      }
    </div>
    if @page_count > 1 {
      <footer>
        <button disabled={@page == 0} on.click={@page -= 1}>"Earlier"</button>
        <span>"Page {@page + 1} of {@page_count}"</span>
        <button disabled={@page + 1 >= @page_count} on.click={@page += 1}>"Later"</button>
      </footer>
    }
  </Dialog>
}

view Picture(id: PuzzleId, on.choose) {
  live puzzle = id.puzzle()

  <button class="plain picture" on.click={on.choose()}>
    <svg viewBox="0 0 {Sheet.wide.size().svg()}" aria-hidden="true">
      <Painting
        number={id.village}
        puzzle={@puzzle}
        sheet={:wide}
        walks={album.walks_in(id) else []}
      />
    </svg>
    <span>"{id.village}{if id.party == :two { " for two" } else { "" }}. {title(@puzzle)}"</span>
  </button>
}
