// My forests, as the browser keeps them. Each has a record of its own, so that one tab's save can't
// undo another's, and one that can't be read leaves the rest alone.
import json { Json }
import page
import storage
import ./rules/design { Design }
import ./rules/made { Advice, Made, Name }
import ./rules/scores { Win }

// `kept_as` is the name that it had in its link, if it came in one.
data Entry { forest: Made, added_at: Moment, kept_as: Name? = none }
Entry is Json

live entries = storage.records<Entry>("forests")

// A better win is saved beside the others and never over them, so no tab can spoil another's score.
live wins = storage.records<Win>("wins")

pub live is_loading = @entries.is_loading
pub live is_unavailable = @entries.is_unavailable
pub live unreadable_count = @entries.unreadable.size

// The oldest comes first.
pub live keys =
  @entries.all.map((key, entry) => (entry.added_at, key)).sorted().map(((_, key)) => key)

pub fn get(key: Str) -> Made? { (try @entries.all.get(key)).forest }

// Returns the new forest's key.
pub fn add(take forest: Made, kept_as: Name? = none) -> Text {
  key = page.uuid()
  @entries.set(key, Entry { forest, added_at: Clock.now(), kept_as })
  key
}

pub fn rename(key: Str, name: Name) { @entries.change(key, entry => entry.forest.name = name) }

pub fn advise(key: Str, advice: Advice?) {
  @entries.change(key, entry => entry.forest.advice = advice)
}

pub fn redraw(key: Str, design: Design) {
  @entries.change(key, entry => entry.forest.design = design)
}

pub fn delete(key: Str) {
  @entries.remove(key)
  for number in @wins.all.keys() {
    if @wins.all.get(number)?.forest_key == key { @wins.remove(number) }
  }
}

// The key of a link's forest, if it's here already with the link's tiles, levels and advice.
pub fn find(shared: Made) -> Text? {
  @keys.first_where(
    key => @entries.all.get(key) is some(entry)
      and entry.forest.design == shared.design
      and entry.forest.advice == shared.advice
      and (entry.forest.name == shared.name or entry.kept_as == shared.name)
  )
}

pub fn keep(shared: Made) -> Text { find(shared) else add(shared, kept_as: shared.name) }

pub fn best_in(key: Str, design: Design) -> Int? { scores.best_of(@wins.all.values(), key, design) }

pub fn record_win(key: Str, design: Design, changes: Size) {
  if best_in(key, design) is some(best) and best <= changes { return }
  @wins.set(page.uuid(), Win { forest_key: key, design, changes })
}
