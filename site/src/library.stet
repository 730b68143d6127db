// My forests, as the browser keeps them. Each has a record of its own, so that one tab's save can't
// undo another's, and one that can't be read leaves the rest alone.
import json { Json }
import page
import storage
import ./rules/made { Made, Name }

data Entry { forest: Made, added_at: Moment }
Entry is Json

live entries = storage.records<Entry>("forests")

pub live is_loading = @entries.is_loading
pub live is_unavailable = @entries.is_unavailable
pub live unreadable_count = @entries.unreadable.size

// The oldest comes first.
pub live keys = @entries.all.map((key, entry) => (entry.added_at, key)).sorted().map(((_, key)) => key)

pub fn get(key: Str) -> Made? { (try @entries.all.get(key)).forest }

// Returns the new forest's key.
pub fn add(take forest: Made) -> Text {
  key = page.uuid()
  @entries.set(key, Entry { forest, added_at: Clock.now() })
  key
}

pub fn rename(key: Str, name: Name) { @entries.change(key, entry => entry.forest.name = name) }
pub fn delete(key: Str) { @entries.remove(key) }
