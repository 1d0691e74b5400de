import widgets/dialog
import widgets/shortcuts
import ./keys
import ./swinger { RulerKey }

pub view Help(on.close) {
  <dialog.Dialog class="help" aria-label="How to play" on.close={on.close()}>
    <header>
      <h2>"How to play"</h2>
      <button on.click={on.close()}>"Close"</button>
    </header>
    <p>
      "The wall of a herder's felt house is a lattice of equal slats. "
      "Bring it to the dotted outline in as few moves as you can."
    </p>
    <div class="parts">
      <ul>
        <li>
          <strong>"Swing a strip. "</strong>
          "Drag any slat left or right, and all the slats in its strip turn with it. "
          "Its tag says how many notches it still needs. Hold it at the screen's edge to go further."
        </li>
        <li>
          <strong>"Braces link strips. "</strong>
          "A braced diamond keeps its angle, so the two strips that cross there swing together. "
          "Every slat that will turn lights up blue first."
        </li>
        <li>
          <strong>"Move a brace. "</strong>
          "Drag it, or click it and then a free diamond. By keyboard, use Tab and Enter. "
          "It can't be set down."
        </li>
        <li>
          <strong>"Nothing turns inside out. "</strong>
          "A swing stops before any diamond goes flat, even a half one at the rim."
        </li>
        <li>
          <strong>"Read the ruler. "</strong>
          "It's under the wall while a strip is picked, and has a mark for each notch."
          <RulerKey/>
        </li>
        <li>
          <strong>"Each swing or brace is one move, "</strong>
          "however far it goes. Adjusting your last move is free, and so are hints. "
          "Par earns three stars."
        </li>
        <li>
          <strong>"Over par? Press Show me how "</strong>
          "to watch a shortest way. It changes no result, but on a day's wall it counts as a hint."
        </li>
        <li>
          <strong>"There's a new wall every day, "</strong>
          "under Levels. Finish each by its own date to build a streak. "
          "Once a day's wall has shown a hint, its later finishes say \"with hints\"."
        </li>
      </ul>
      <shortcuts.Sheet class="keys" commands={keys.all}/>
    </div>
  </dialog.Dialog>
}
