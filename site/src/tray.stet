// The panel under the scene. It has a line of advice and the controls, and at the end, the result.
import icons { Icon }
import ./commands
import ./complaints
import ./day_results
import ./game { stars_for }
import ./hints
import ./levels { advice }
import ./newcomer
import ./play
import ./scene
import ./share
import ./showing
import ./stars { Stars }
import ./swinger { Swinger }
import ./words

pub view Tray() {
  <section class="tray" aria-label="Controls">
    <div class="lines">
      if newcomer.needs_advice { <p id="first-advice">"Drag the tags and the braces."</p> }
      <Message/>
      if showing.is_offered and day_results.entry?.has_shown_hint == false {
        <small id="watching-rule">"Watching counts as a hint for later finishes."</small>
      }
    </div>
    if play.is_solved { <Result/> } else { <Controls/> }
  </section>
}

view Message() {
  <p class="message" class.refused={complaints.current is not none} role="status">
    if showing.step is some(step) {
      <strong class="step">"Move {step.number} of {play.puzzle.par()}"</strong>
      " {words.narrate(step.move)}"
      <span class="sr-only">" {words.locate(step.move)}"</span>
    } else {
      <Sentence/>
      if play.is_solved and day_results.entry?.is_unsaved == true {
        " This result couldn't be saved."
      }
    }
  </p>
}

view Sentence() {
  if complaints.current is some(:no_wall(reason)) {
    {words.no_wall(reason)}
  } else if share.is_copied {
    "Copied your result and this day's link. Paste them to a friend."
  } else if play.is_solved {
    {words.praise(play.puzzle, play.game.move_count(), day_results.finish)}
  } else if complaints.current is some(:refusal(refusal)) {
    {words.explain(refusal, scene.standing_wall.lattice)}
  } else if hints.hint is some(hint) {
    {words.suggest(hint)}
    if hint is :shift(_, _) { <span class="sr-only">" {words.locate(hint)}"</span> }
  } else if play.puzzle is :level(level) {
    {advice(level)}
  } else {
    {words.hint_rule(day_results.entry?.has_shown_hint == true)}
  }
}

view Controls() {
  <Swinger/>
  <div class="buttons">
    <button disabled={not play.can_undo} on.click={commands.undo()}>
      <Icon name={icons.undo_2}/>"Undo"
    </button>
    <button disabled={play.game.move_count() == 0} on.click={commands.restart()}>
      <Icon name={icons.rotate_ccw}/>"Restart"
    </button>
    <button on.click={commands.hint()}><Icon name={icons.lightbulb}/>"Hint"</button>
  </div>
}

// Show me how turns into Stop, and its neighbors keep their room. So a press on Stop that comes too
// late, by pointer or by key, can't clear the finish or leave the wall.
view Result() {
  if showing.step is some(step) {
    <progress
      aria-hidden="true"
      max={play.puzzle.par()}
      value={step.number - Int(not step.is_made)}
    ></progress>
  } else {
    <div class="result"><Stars earned={stars_for(play.game.move_count(), play.puzzle.par())}/></div>
  }
  <div class="buttons" class.three={showing.is_offered} class.only-stop={showing.is_on}>
    <button on.click={commands.restart()}><Icon name={icons.rotate_ccw}/>"Play again"</button>
    if showing.is_offered {
      <button
        id="show-how"
        aria-describedby={if day_results.entry?.has_shown_hint == false { "watching-rule" }}
        autofocus={showing.is_on}
        on.click={if showing.is_on { showing.stop() } else { commands.show_how() }}
      >
        <Icon name={if showing.is_on { icons.square } else { icons.play }}/>
        if showing.is_on { "Stop" } else { "Show me how" }
      </button>
    }
    if day_results.finish is some(finish) {
      <button class="primary" autofocus on.click={share.copy_result(finish)}>
        <Icon name={icons.share_2}/>"Share"
      </button>
    } else if play.puzzle is :level(level) and level.next() is some(next) {
      <button class="primary" autofocus on.click={commands.open(:level(next))}>
        "Next level"<Icon name={icons.arrow_right}/>
      </button>
    } else {
      <button class="primary" autofocus on.click={commands.show(:level_map)}>
        "See your year"
      </button>
    }
  </div>
}
