// The state of play in the village that's open.
import router
import ./rules/plan { Plan }
import ./rules/puzzle { Card }
import ./rules/seeding { VillageNumber, puzzle_for }

pub var number: VillageNumber = requested_village() else 1
pub var plan = Plan(puzzle_for(@number))

fn requested_village() -> VillageNumber? {
  text = try router.query("village")
  VillageNumber.of(try text.to_int())
}

task follow_address {
  restart on router.url

  open(requested_village() else 1)
}

fn open(village: VillageNumber) {
  @number = village
  @plan = Plan(puzzle_for(village))
}

pub fn arrange(cards: [Card]) { _ = @plan.arrange(cards) }

pub fn add(card: Card) { arrange(@plan.cards + [card]) }

pub fn take_back(card: Card) { arrange(@plan.cards.filter(it => it != card)) }
