// The title, and the way to the other villages.
import icons { Icon }
import ../game
import ../rules/seeding { last_village }
import ./gallery { Gallery }

pub view Signpost() {
  var shows_album = false

  <header>
    <h1>"Directions Without Words"</h1>
    <nav aria-label="Villages">
      <button
        class="ghost icon small"
        aria-label="Previous village"
        data-tip="Previous village"
        disabled={game.number == 1}
        on.click={game.go_to(game.number - 1)}
      >
        <Icon name={icons.chevron_left}/>
      </button>
      <span class="place">"Village {game.number}"</span>
      <button
        class="ghost icon small"
        aria-label="Next village"
        data-tip="Next village"
        disabled={game.number == last_village}
        on.click={game.go_to(game.number + 1)}
      >
        <Icon name={icons.chevron_right}/>
      </button>
      <button class="ghost small album" on.click={@shows_album = true}>
        <Icon name={icons.images}/>"Album"
      </button>
    </nav>
  </header>
  if @shows_album { <Gallery on.close={@shows_album = false}/> }
}
