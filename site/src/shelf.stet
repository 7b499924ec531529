// The unfinished work of each puzzle that has no painting. Each has a key of its own, so neither
// damage nor another tab's save can reach the album or a second puzzle's work.
import json
import ./rules/seeding { PuzzleId }
import ./rules/work { Work }

fn key_of(id: PuzzleId) -> Text {
  if id.party == :one { "work/{id.village}" } else { "work-two/{id.village}" }
}

pub proof fn keys_are_apart(id: PuzzleId, other: PuzzleId) {
  claim key_of(id) != "album" and key_of(id) != "album-two"
  claim if id != other { key_of(id) != key_of(other) }
}

pub fn work_in(id: PuzzleId) -> Work? { json.try_decode<Work>(try Storage.get(:local, key_of(id))) }

// Keeping none clears the puzzle's place. Returns false if the browser wouldn't save it.
pub fn keep(id: PuzzleId, work: Work?) -> Bool {
  claim before Storage.set(_, key, _) { key == key_of(id) }

  Storage.set(:local, key_of(id), work.map(it => json.encode(it)))
}
