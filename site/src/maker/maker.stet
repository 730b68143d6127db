// The maker, which takes the place of the game on the page.
import icons { Icon }
import ../naming { Rename }
import ../navigation
import ../rules/made { Made }
import ../sharing { Share }
import ../stage { Layers }
import ../verdicts { VerdictText }
import ../words
import ./advising { Advise }
import ./dragging
import ./editing
import ./palette { Palette }
import ./pinching

pub view Maker(id: Str, forest: Made) {
  live par = verdicts.par_of(forest.design)

  <header class="heading">
    <p class="place">"The maker"</p>
    <div class="title"><h2>{forest.name}</h2><Rename id={id} name={forest.name}/></div>
    <p id="verdict" class.fit={@par is not none} role="status">
      <VerdictText design={forest.design}/>
    </p>
  </header>
  <div
    id="forest"
    role="application"
    aria-label="The forest. The arrow keys move, and Space paints: {words.brush(editing.brush)}."
    tabindex="0"
    autofocus
    on.mount={pinching.listen()}
    on.keydown.space.prevent={editing.dab()}
    on.keydown.enter.prevent={editing.dab()}
    on.pointerdown={dragging.press(event)}
    on.pointermove={dragging.move(event)}
    on.pointerup={dragging.lift(event)}
    on.pointercancel={dragging.lift(event)}
  >
    <Layers/>
  </div>
  <div class="message-bar">
    <p class="message" class.refused={editing.breach is not none} role="status">
      if editing.breach is some(reason) {
        {words.breach(reason)}
      } else {
        {words.cell(forest.design, editing.cursor)}
      }
    </p>
  </div>
  <section class="controls" aria-label="The maker">
    <div class="shelves">
      <Palette design={forest.design}/>
      <p class="advice">
        "Choose a brush, and click or drag on the forest. Or move with the arrow keys, and paint with Space."
      </p>
    </div>
    <div class="actions">
      <button disabled={not editing.can_undo} on.click={editing.step_back()}>
        <Icon name={icons.undo_2}/>"Undo"
      </button>
      <Advise id={id} advice={forest.advice}/>
      <button disabled={@par is none} on.click={navigation.play_made(id)}>
        <Icon name={icons.play}/>"Play"
      </button>
      <Share forest={forest}/>
    </div>
  </section>
}
