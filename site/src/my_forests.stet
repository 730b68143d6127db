// The list of the forests that the player has made or kept.
import icons { Icon }
import widgets/dialog
import ./library
import ./naming { Rename }
import ./navigation
import ./puzzles/blank
import ./rules/made { Made }
import ./rules/scores
import ./stage { Thumbnail }
import ./tools { IconButton }
import ./verdicts { VerdictText }
import ./victory { Stars }

pub view MyForests() {
  <section id="my-forests" aria-label="My forests" tabindex="-1">
    <header>
      <h3>"My forests"</h3>
      <button class="primary" on.click={navigation.add_forest(blank.forest())}>
        <Icon name={icons.plus}/>"New forest"
      </button>
    </header>
    if library.is_unavailable {
      <p class="trouble">"This browser won't let the page read your forests just now."</p>
    } else if library.keys.is_empty() and not library.is_loading {
      <p>"Start a new forest, or copy one of those above. Then send it to a friend."</p>
    }
    if library.unreadable_count > 0 {
      <p class="trouble">
        "{library.unreadable_count.with_noun("saved forest", "saved forests")} can't be read. Nothing has been erased."
      </p>
    }
    <ul>
      for key in library.keys {
        forest = library.get(key) else continue
        <Card id={key} forest={forest}/>
      }
    </ul>
  </section>
}

view Card(id: Str, forest: Made) {
  live par = verdicts.par_of(forest.design)
  live is_open = navigation.showing.key() == id

  action ask_to_delete() {
    skip if running

    detail = "Its best score goes too. This can't be undone."
    if await dialog.confirm(
      "Delete “{forest.name}”?",
      detail: detail,
      accept: "Delete",
      is_destructive: true,
    ) {
      library.delete(id)
    }
  }

  <li aria-current={@is_open}>
    <Thumbnail design={forest.design}/>
    <strong>{forest.name}</strong>
    best = library.best_in(id, forest.design)
    <small>
      if @par is some(par) and best is some(changes) {
        "Best {changes}, par {par}"
      } else {
        <VerdictText design={forest.design}/>
      }
    </small>
    if @par is some(par) {
      <Stars count={best.map(changes => scores.stars(changes, par)) else 0}/>
    }
    <div class="card-actions">
      <button
        class="small"
        aria-label="Play {forest.name}"
        disabled={@par is none}
        on.click={navigation.play_made(id)}
      >
        "Play"
      </button>
      <button
        class="small"
        aria-label="Edit {forest.name}"
        autofocus={@is_open}
        on.click={navigation.open_maker(id)}
      >
        "Edit"
      </button>
      <Rename id={id} name={forest.name}/>
      <CopyButton forest={forest}/>
      <IconButton
        label="Delete {forest.name}"
        tip="Delete"
        icon={icons.trash_2}
        on.click={ask_to_delete()}
      />
    </div>
  </li>
}

pub view CopyButton(forest: Made) {
  <IconButton
    label="Copy {forest.name}"
    tip="Make a copy"
    icon={icons.copy_plus}
    on.click={navigation.add_forest(forest.duplicate())}
  />
}
