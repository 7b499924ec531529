// What's saved for the puzzle that's open, and what the browser has refused to save.
import ./album
import ./game
import ./rules/puzzle { Card }
import ./rules/seeding { PuzzleId }
import ./rules/work { Work }
import ./shelf

pub type Kept = painting(walks: List<List<Card>>) | work(Work) | nothing

// A painting comes before any work.
pub fn kept_for(id: PuzzleId) -> Kept {
  if album.walks_in(id) is some(walks) { return :painting(walks) }
  if shelf.work_in(id) is some(work) { :work(work) } else { :nothing }
}

live has_painting = album.walks_in(game.id) is not none

// Only a change calls this, so a tab that's just looking never undoes another's work.
pub fn keep_work() {
  if not @has_painting {
    record(:work, shelf.keep(game.id, Work.of(game.plan, game.walks)))
  }
}

// The work is only cleared once its painting is safe.
pub fn keep_painting() {
  is_saved = album.keep(game.id, game.walks)
  record(:painting(game.id), is_saved)
  if is_saved { record(:work, shelf.keep(game.id, none)) }
}

type Save = work | painting(PuzzleId)

// The saves that the browser refused, and that no later one has made good.
var refused = List<Save>()

fn record(save: Save, is_saved: Bool) {
  if is_saved {
    @refused.retain(earlier => not makes_good(save, earlier))
  } else if not @refused.has(save) {
    @refused.push(save)
  }
}

// Only the latest save of work counts, whichever puzzle's it was. A refused painting stays in its
// album, whose next save takes it along.
fn makes_good(save: Save, earlier: Save) -> Bool {
  match (save, earlier) {
    (:work, :work) => true
    (:painting(saved), :painting(held)) => saved.party == held.party
    else => false
  }
}

// Whether to warn the player. Once the travelers have arrived there's no work left to lose, so only
// the painting matters.
pub live is_at_risk =
  @refused.has(:painting(game.id)) or (@refused.has(:work) and game.phase != :arrived)

// Takes in what other pages have saved, and drops any refused work. Returns false if only a new
// page can catch up, because an album that holds a refused painting won't read again.
pub fn catch_up() -> Bool {
  album.read_again()
  @refused.retain(it => it != :work)
  @refused.is_empty()
}
