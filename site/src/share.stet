// Copies two lines about a day's finish, or shows them if the browser won't.
import browser
import widgets/dialog
import ./best { Finish }
import ./commands
import ./day_results
import ./device
import ./words

// A test can't make the browser refuse, so it stands in for this port.
pub port Copier {
  write(text: Str) within 10s -> copied | refused
}

pub data BrowserCopier {}

pub BrowserCopier is Copier {
  fn write(self, text: Str) -> Copier.write {
    if await Clipboard.write(text) { :copied } else { :refused }
  }
}

pub var is_copied = false

task forget_the_copy {
  restart on day_results.finish

  @is_copied = false
}

fn lines_for(finish: Finish) -> Text { "{words.boast(finish)}\n{device.link_to(finish.day)}" }

pub action copy_result(finish: Finish) {
  skip if running

  was_taken = (await Copier.write(lines_for(finish))) == :copied
  if day_results.finish != finish { return }
  @is_copied = was_taken
  if not was_taken { commands.show(:share) }
}

pub view ShareSheet(finish: Finish, on.close) {
  var lines = lines_for(finish)

  <dialog.Dialog aria-label="Share" on.close={on.close()}>
    <header>
      <h2>"Share"</h2>
      <button on.click={on.close()}>"Close"</button>
    </header>
    <label>
      "This browser wouldn't copy your result. Select it here, and copy it yourself."
      <textarea readonly autofocus rows="4" value={@lines} on.mount={element.select()}></textarea>
    </label>
  </dialog.Dialog>
}
