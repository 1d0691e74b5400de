// The bar over the scene, with the level's name and the count of moves.
import icons { Icon }
import ./commands
import ./play
import ./words

pub view Header() {
  <header>
    <hgroup>
      <h1>"Fold the Lattice Wall"</h1>
      <h2>"{play.level.number()}. {play.level.title}"</h2>
      <p>{words.task(play.level.errand)}</p>
    </hgroup>
    <dl class="score">
      <div class.over={play.game.move_count() > play.level.par}>
        <dt>"Moves"</dt>
        <dd id="moves">{play.game.move_count()}</dd>
      </div>
      <div><dt>"Par"</dt><dd id="par">{play.level.par}</dd></div>
    </dl>
    <nav aria-label="Game">
      <button
        class="icon"
        aria-label="Levels"
        data-tip="Levels"
        on.click={commands.show(:level_map)}
      >
        <Icon name={icons.map}/>
      </button>
      <button
        class="icon"
        aria-label="How to play"
        data-tip="How to play"
        on.click={commands.show(:help)}
      >
        <Icon name={icons.circle_question_mark}/>
      </button>
    </nav>
  </header>
}
