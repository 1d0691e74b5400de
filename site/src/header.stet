// The bar over the scene, with the level's name and the count of moves.
import icons { Icon }
import ./commands
import ./day_results
import ./play
import ./sound
import ./words

pub view Header() {
  <header>
    <hgroup>
      <h1>"Fold the Lattice Wall"</h1>
      <h2>{words.title(play.puzzle)}</h2>
      <p>{words.task(play.puzzle.errand())}</p>
      if day_results.entry is some(entry) { <p id="best">{words.describe_best(entry.best)}</p> }
    </hgroup>
    <dl class="score">
      <div class.over={play.game.move_count() > play.puzzle.par()}>
        <dt>"Moves"</dt>
        <dd id="moves">{play.game.move_count()}</dd>
      </div>
      <div><dt>"Par"</dt><dd id="par">{play.puzzle.par()}</dd></div>
    </dl>
    <nav aria-label="Game">
      <Tool label="Levels" on.click={commands.show(:level_map)}><Icon name={icons.map}/></Tool>
      <Tool
        label={if sound.is_muted { "Turn sound on" } else { "Turn sound off" }}
        on.click={sound.toggle()}
      >
        <Icon name={if sound.is_muted { icons.volume_x } else { icons.volume_2 }}/>
      </Tool>
      <Tool label="How to play" on.click={commands.show(:help)}>
        <Icon name={icons.circle_question_mark}/>
      </Tool>
    </nav>
  </header>
}

view Tool(label: Str, children: view(), ...button) {
  <button class="icon" aria-label={label} data-tip={label} ...>children()</button>
}
