// The finished paintings. Only their walks are saved, since the rest follows from a village's
// number.
import json { Json, RawJson }
import storage
import ./rules/plan { Plan }
import ./rules/puzzle { Card }
import ./rules/seeding { VillageNumber, last_village, puzzle_for }

data Entry { village: VillageNumber, walks: List<List<Card>> }
Entry is Json

data Album { entries: List<Entry> = [], unreadable: List<RawJson> = [] }
Album is Json { is_saved = true }

// The same JSON, with its entries left unread.
data LooseAlbum { entries: List<RawJson> = [] }
LooseAlbum is Json

fn read_album(text: Str) -> Album? {
  json.decode_saved<Album>(text) catch _ { return salvage(text) }
}

// An entry that can't be read hides no other, and is saved again as it was.
fn salvage(text: Str) -> Album? {
  loose = try json.try_decode<LooseAlbum>(text)
  var album = Album {}
  for raw in loose.entries {
    match json.try_decode<Entry>(raw.text()) {
      some(entry) => album.entries.push(entry)
      none => album.unreadable.push(raw)
    }
  }

  album
}

fn write_album(album: Album) -> Text {
  json.encode(LooseAlbum {
    entries: album.unreadable + album.entries.map(it => json.encode_raw(it)),
  })
}

live saved = storage.slot("album", Album {}, from_text: read_album, to_text: write_album)

pub live villages: List<VillageNumber> = @saved.value.entries.map(it => it.village).sorted()

// Returns false if the browser wouldn't save it.
pub fn keep(village: VillageNumber, walks: [List<Card>]) -> Bool {
  // This replaces the village's last painting, so it has to be one that will open.
  require is_painting(village, walks)

  entry = Entry { village, walks }
  @saved.change(album => {
    album.entries.retain(it => it.village != entry.village)
    album.entries.push(copy entry)
  })

  not @saved.has_failed
}

// The rows that were tried in a finished village, of which the last arrived. What's saved may have
// been edited, or be from a version with other villages, so it's checked against the rules.
pub fn walks_in(village: VillageNumber) -> List<List<Card>>? {
  entry = try @saved.value.entries.first_where(it => it.village == village)
  if is_painting(village, entry.walks) { entry.walks } else { none }
}

fn is_painting(village: VillageNumber, walks: [List<Card>]) -> Bool {
  var replay = Plan(puzzle_for(village))
  for row in walks {
    if row.is_empty() or not replay.arrange(row) { return false }
  }

  replay.arrives()
}

pub fn first_unfinished() -> VillageNumber {
  for village in 1..last_village {
    if not @villages.has(village) { return village }
  }

  last_village
}
