// The finished paintings. Only their walks are saved, since the rest follows from which puzzle
// it is.
import json { Json, RawJson }
import storage
import ./rules/plan { Plan }
import ./rules/puzzle { Card, Party }
import ./rules/seeding { PuzzleId, VillageNumber, last_village }

data Entry { village: VillageNumber, walks: List<List<Card>> }
Entry is Json

data Album { entries: List<Entry> = [], unreadable: List<RawJson> = [] }
Album is Json { is_saved = true }

// The same JSON, with its entries left unread.
data LooseAlbum { entries: List<RawJson> = [] }
LooseAlbum is Json

fn read_album(text: Str) -> Album? {
  json.decode_saved<Album>(text) catch _ { return salvage(text) }
}

// An entry that can't be read hides no other, and is saved again as it was.
fn salvage(text: Str) -> Album? {
  loose = try json.try_decode<LooseAlbum>(text)
  var album = Album {}
  for raw in loose.entries {
    match json.try_decode<Entry>(raw.text()) {
      some(entry) => album.entries.push(entry)
      none => album.unreadable.push(raw)
    }
  }

  album
}

fn write_album(album: Album) -> Text {
  json.encode(LooseAlbum {
    entries: album.unreadable + album.entries.map(it => json.encode_raw(it)),
  })
}

// The paintings for two have a key of their own, so that no save of the others can reach them, even
// from a tab with an older version of the page.
live for_one = storage.slot("album", Album {}, from_text: read_album, to_text: write_album)
live for_two = storage.slot("album-two", Album {}, from_text: read_album, to_text: write_album)

fn entries_for(party: Party) -> List<Entry> {
  if party == :one { @for_one.value.entries } else { @for_two.value.entries }
}

pub live painted: List<PuzzleId> = Party.all
  .flat_map(party => entries_for(party).map(it => PuzzleId { village: it.village, party }))
  .sorted_by(it => it.village)

// A page that's revived hears of other pages' saves late, if at all.
pub fn read_again() {
  @for_one.read_again()
  @for_two.read_again()
}

// Returns false if the browser wouldn't save it. The album shows it all the same.
pub fn keep(id: PuzzleId, walks: [List<Card>]) -> Bool {
  // This replaces the puzzle's last painting, so it has to be one that will open.
  require is_painting(id, walks)

  entry = Entry { village: id.village, walks }
  if id.party == :one { save_in(@for_one, entry) } else { save_in(@for_two, entry) }
}

fn save_in(slot: storage.slot<Album>, entry: Entry) -> Bool {
  slot.change(album => album.put(entry))
  not slot.has_failed
}

fn Album.put(edit self, entry: Entry) {
  @entries.retain(it => it.village != entry.village)
  @entries.push(entry)
}

// The rows that were tried in a finished puzzle, of which the last arrived. What's saved may have
// been edited, or be from a version with other villages, so it's checked against the rules.
pub fn walks_in(id: PuzzleId) -> List<List<Card>>? {
  entry = try entries_for(id.party).first_where(it => it.village == id.village)
  if is_painting(id, entry.walks) { entry.walks } else { none }
}

fn is_painting(id: PuzzleId, walks: [List<Card>]) -> Bool {
  claim if result { walks.last() is some(row) and id.puzzle().is_way(row) }

  var replay = Plan(id.puzzle())
  for row in walks {
    if row.is_empty() or not replay.arrange(row) { return false }
  }

  replay.arrives()
}

pub fn first_unfinished(party: Party) -> PuzzleId {
  for village in 1..last_village {
    if not @painted.has(PuzzleId { village, party }) { return PuzzleId { village, party } }
  }

  PuzzleId { village: last_village, party }
}
