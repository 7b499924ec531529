// Which puzzle the page's address names, and how to go to another's.
import router
import ./album
import ./rules/puzzle { Party }
import ./rules/seeding { PuzzleId, VillageNumber }

// An address that names no village means the first that has no painting.
pub fn puzzle() -> PuzzleId { named_puzzle() else album.first_unfinished(party()) }

pub fn named_puzzle() -> PuzzleId? {
  text = try router.query("village")
  PuzzleId { village: try VillageNumber.of(try text.to_int()), party: party() }
}

fn party() -> Party {
  if router.query("travelers") == "2" { :two } else { :one }
}

pub fn push(id: PuzzleId) { router.push(href_of(id)) }

// Puts the puzzle that's meant into an address that names none.
pub fn spell_out() { router.replace(href_of(puzzle())) }

fn href_of(id: PuzzleId) -> Href {
  if id.party == :one { "?village={id.village}" } else { "?village={id.village}&travelers=2" }
}
