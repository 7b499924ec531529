// Opens the puzzle that the player comes to, by an address, a button, Back or Forward.
import browser
import router
import ./address
import ./game
import ./rules/seeding { PuzzleId, VillageNumber }
import ./saves

pub fn go_to(id: PuzzleId) {
  if id == game.id { game.open(id) } else { address.push(id) }
}

pub fn go_to_village(village: VillageNumber) { go_to(PuzzleId { ..game.id, village }) }

task follow_address {
  restart on router.url

  match address.named_puzzle() {
    some(id) => game.open(id)
    none => address.spell_out()
  }
}

// Back and Forward can revive a page just as it was left, though later pages have saved since.
task follow_history {
  window.on_pageshow(event => if event.persisted { reopen() })
}

fn reopen() {
  has_caught_up = saves.catch_up()
  game.open(game.id)
  if not has_caught_up { window.location.reload() }
}
