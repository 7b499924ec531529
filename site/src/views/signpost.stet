// The title, and the way to the other puzzles.
import icons { Icon }
import ../game
import ../navigation
import ../rules/puzzle { Party }
import ../rules/seeding { PuzzleId, last_village }
import ./gallery { Gallery }
import ./help { Help }

pub view Signpost() {
  var shows_album = false
  var shows_help = false

  <header>
    <h1>"Directions Without Words"</h1>
    <nav aria-label="Villages">
      <button
        class="ghost icon small"
        aria-label="Previous village"
        data-tip="Previous village"
        disabled={game.id.village == 1}
        on.click={navigation.go_to_village(game.id.village - 1)}
      >
        <Icon name={icons.chevron_left}/>
      </button>
      <span class="place">"Village {game.id.village}"</span>
      <button
        class="ghost icon small"
        aria-label="Next village"
        data-tip="Next village"
        disabled={game.id.village == last_village}
        on.click={navigation.go_to_village(game.id.village + 1)}
      >
        <Icon name={icons.chevron_right}/>
      </button>
      <div class="segmented party" role="group" aria-label="Travelers">
        <Choice party={:one} label="One traveler"><Icon name={icons.user}/></Choice>
        <Choice party={:two} label="Two travelers"><Icon name={icons.users}/></Choice>
      </div>
      <button class="ghost small worded album" on.click={@shows_album = true}>
        <Icon name={icons.images}/><span>"Album"</span>
      </button>
      <button class="ghost small worded" on.click={@shows_help = true}>"How to play"</button>
    </nav>
  </header>
  if @shows_help { <Help on.close={@shows_help = false}/> }
  if @shows_album { <Gallery on.close={@shows_album = false}/> }
}

// Pressing the one that's already chosen does nothing, so it can't cut a walk short.
view Choice(party: Party, label: Str, children: view()) {
  <button
    class="icon small"
    aria-label={label}
    data-tip={label}
    aria-pressed={game.id.party == party}
    on.click={if game.id.party != party { navigation.go_to(PuzzleId { ..game.id, party }) }}
  >
    children()
  </button>
}
