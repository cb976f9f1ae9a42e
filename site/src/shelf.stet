// The games that are kept in this browser. Each has a key of its own, and not a place in one slot,
// since two tabs that save a slot at the same moment can lose one of the changes.
import json { Json }
import ./rules/kept { KeptGame }
import ./rules/nights { Cast }

// Of one night's games, the one that was played in last has the highest recency.
data Entry { game: KeptGame, recency: Int }
Entry is Json { is_saved = true }

pub fn find(night: Int, cast: Cast) -> KeptGame? { entry_for(night, cast)?.game }

pub fn latest_first(night: Int) -> List<(Cast, KeptGame)> {
  entries(night).map(((cast, entry)) => (cast, entry.game))
}

// A game that wasn't played in keeps its place in the order. Returns false if it couldn't be saved.
pub fn put(night: Int, cast: Cast, game: KeptGame, was_played: Bool) -> Bool {
  recency = match entry_for(night, cast) {
    some(entry) if not was_played => entry.recency
    else => next_recency(night)
  }

  is_saved = Storage.set(:local, key_of(night, cast), json.encode(Entry { game, recency }))

  // An older copy would come back without the moves and the help that the game has had since.
  if not is_saved { drop(night, cast) }
  is_saved
}

pub fn drop(night: Int, cast: Cast) { _ = Storage.set(:local, key_of(night, cast), none) }

fn key_of(night: Int, cast: Cast) -> Text { "game/{night}/{cast.name}" }

fn entry_for(night: Int, cast: Cast) -> Entry? {
  json.try_decode<Entry>(try Storage.get(:local, key_of(night, cast)))
}

// The latest comes first.
fn entries(night: Int) -> List<(Cast, Entry)> {
  var found = List<(Cast, Entry)>()
  for cast in Cast.all { found.push((cast, entry_for(night, cast) else continue)) }

  found.sorted_by(((_, entry)) => entry.recency).reversed()
}

// Only a damaged entry could be at the limit, and that mustn't stop play.
fn next_recency(night: Int) -> Int {
  (_, latest) = entries(night).first() else return 0
  latest.recency.saturating_add(1)
}
