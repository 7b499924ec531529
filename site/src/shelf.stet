// The unfinished work of each village that has no painting. Each has a key of its own, so neither
// damage nor another tab's save can reach the album or a second village's work.
import json
import ./rules/seeding { VillageNumber }
import ./rules/work { Work }

// Whether the browser refused the latest save.
pub var has_failed = false

fn key_of(village: VillageNumber) -> Text { "work/{village}" }

pub proof fn keys_are_apart(village: VillageNumber, other: VillageNumber) {
  claim key_of(village) != "album"
  claim if village != other { key_of(village) != key_of(other) }
}

pub fn work_in(village: VillageNumber) -> Work? {
  json.try_decode<Work>(try Storage.get(:local, key_of(village)))
}

// Keeping none clears the village's place.
pub fn keep(village: VillageNumber, work: Work?) {
  claim before Storage.set(_, key, _) { key == key_of(village) }

  @has_failed = not Storage.set(:local, key_of(village), work.map(it => json.encode(it)))
}
