// The title, and the way to the other villages.
import icons { Icon }
import ../game
import ../rules/seeding { last_village }

pub view Signpost() {
  <header>
    <h1>"Directions Without Words"</h1>
    <nav aria-label="Villages">
      <button
        class="ghost icon small"
        aria-label="Previous village"
        data-tip="Previous village"
        disabled={game.number == 1}
        on.click={game.go_to(game.number - 1)}
      >
        <Icon name={icons.chevron_left}/>
      </button>
      <span class="place">"Village {game.number}"</span>
      <button
        class="ghost icon small"
        aria-label="Next village"
        data-tip="Next village"
        disabled={game.number == last_village}
        on.click={game.go_to(game.number + 1)}
      >
        <Icon name={icons.chevron_right}/>
      </button>
    </nav>
  </header>
}
