// The finished paintings. Only their walks are saved, since the rest follows from a village's
// number.
import json { Json }
import storage
import ./rules/plan { Plan }
import ./rules/puzzle { Card }
import ./rules/seeding { VillageNumber, last_village, puzzle_for }

data Entry { village: VillageNumber, walks: List<List<Card>> }
Entry is Json

data Album { entries: List<Entry> = [] }
Album is Json

live saved = storage.slot("album", Album {})

pub live villages: List<VillageNumber> = @saved.value.entries.map(it => it.village).sorted()

pub fn keep(village: VillageNumber, walks: [List<Card>]) {
  entry = Entry { village, walks }
  @saved.change(album => {
    album.entries.retain(it => it.village != entry.village)
    album.entries.push(copy entry)
  })
}

// The rows that were tried in a finished village, of which the last arrived. What's saved may have
// been edited, or be from a version with other villages, so it's checked against the rules.
pub fn walks_in(village: VillageNumber) -> List<List<Card>>? {
  entry = try @saved.value.entries.first_where(it => it.village == village)
  var replay = Plan(puzzle_for(village))
  for row in entry.walks {
    if row.is_empty() or not replay.arrange(row) { return none }
  }

  if replay.arrives() { entry.walks } else { none }
}

pub fn first_unfinished() -> VillageNumber {
  for village in 1..last_village {
    if not @villages.has(village) { return village }
  }

  last_village
}
