// The words and controls that stand beside the forest.
import icons { Icon }
import ./arrival { Keep }
import ./library
import ./picture/land
import ./play
import ./pointing
import ./puzzles/all { puzzles }
import ./rules/game { Tide }
import ./rules/made { Made }
import ./screens
import ./sharing { Share }
import ./victory { BackToMaker, Onward }
import ./words

pub view Heading() {
  <header class="heading">
    <h1>"Dolphin " <span>"in the Flooded Forest"</span></h1>
    <p class="place">
      match play.here.origin {
        :given(index) => "Forest {index + 1} of {puzzles.size}"
        :mine(_, _) => "My forests"
        :link(_) => "A shared forest"
      }
    </p>
    <h2>{play.caption?.name else ""}</h2>
    match play.here.origin {
      :given(_) => {}
      :mine(key, design) => {
        <div class="offers">
          <BackToMaker id={key}/>
          if library.get(key) is some(forest) { <Share forest={Made { ..forest, design }}/> }
        </div>
      }
      :link(_) => <div class="offers"><Keep/></div>
    }
    <p class="advice">{play.caption?.advice else ""}</p>
    if pointing.pointed is some(tile) {
      <p class="survey">{words.survey(play.attempt.water, tile)}</p>
    }
  </header>
}

pub view Controls() {
  <section class="controls" aria-label="The river">
    <Gauge/>
    <TideButton tide={:rise}><Icon name={icons.chevrons_up}/>"Raise"<kbd>"W"</kbd></TideButton>
    <TideButton tide={:fall}><Icon name={icons.chevrons_down}/>"Lower"<kbd>"S"</kbd></TideButton>
    <dl class="tally">
      <div class.over={play.attempt.changes > play.here.par}>
        <dt>"Changes"</dt>
        <dd id="changes">{play.attempt.changes}</dd>
      </div>
      <div><dt>"Par"</dt><dd id="par">{play.here.par}</dd></div>
    </dl>
    <div class="actions">
      <button disabled={not play.can_undo} on.click={play.step_back()}>
        <Icon name={icons.undo_2}/>"Undo"
      </button>
      <button disabled={not play.can_restart} on.click={play.restart()}>
        <Icon name={icons.rotate_ccw}/>"Restart"
      </button>
      <button disabled={play.attempt.is_won()} on.click={play.ask_for_hint()}>
        <Icon name={icons.lightbulb}/>"Hint"
      </button>
    </div>
  </section>
}

// The button stays enabled when its change would be refused, so that pressing it explains why.
view TideButton(tide: Tide, children: view()) {
  <button
    class="tide tide-{tide.name}"
    class.spent={
      not (1 <= play.attempt.water.level + tide.by <= play.attempt.water.forest.highest_level)
    }
    aria-label={if tide == :rise { "Raise the river" } else { "Lower the river" }}
    disabled={play.attempt.is_won()}
    on.click={play.change(tide)}
    on.pointerenter={pointing.weigh(tide)}
    on.pointerleave={pointing.weigh(none)}
  >
    children()
  </button>
}

// A flood marker. Each band has the color of the ground that its level covers.
view Gauge() {
  live level = play.attempt.water.level
  live highest = play.attempt.water.forest.highest_level

  <div
    class="gauge"
    role="meter"
    aria-label="River level"
    aria-valuemin="1"
    aria-valuemax={@highest}
    aria-valuenow={@level}
  >
    <div class="gauge-water" style.height="{100 * @level / @highest}%"></div>
    for mark in reverse 1..=@highest {
      <div class="gauge-mark" class.current={mark == @level}>
        <i style.background-color={land.soil_at(mark - 1).top}></i>
        <span>{mark}</span>
      </div>
    }
  </div>
}

pub view Message() {
  <div class="message-bar">
    <p
      class="message"
      class.refused={play.notice is :refused(_, _) | :blocked(_)}
      class.hint={play.notice is :hint(_)}
      role="status"
    >
      {play.message}
    </p>
    if play.attempt.is_won() and screens.current == :forest { <Onward/> }
  </div>
}
