// The buttons that swing the lit strips a notch at a time, and the ruler between them.
import icons { Icon }
import ./commands
import ./hand
import ./lattice { Strip }
import ./play
import ./scene
import ./wall { end_stop }
import ./words

pub view Swinger() {
  <div class="swinger">
    <button
      class="icon"
      aria-label="Swing left"
      disabled={hand.strip is none}
      on.click={commands.nudge(-1)}
    >
      <Icon name={icons.chevron_left}/>
    </button>
    <div class="gauge">
      if hand.strip is some(strip) {
        <Ruler strip={strip}/>
        <small>{words.describe_swing(scene.lit.size)}</small>
      } else if hand.brace is not none {
        <small>"Choose another diamond for this brace"</small>
      } else {
        <small>"Pick a slat to see what swings with it"</small>
      }
    </div>
    <button
      class="icon"
      aria-label="Swing right"
      disabled={hand.strip is none}
      on.click={commands.nudge(1)}
    >
      <Icon name={icons.chevron_right}/>
    </button>
  </div>
}

// Shows the notch that a strip is at, the ones that it can reach, and the one that it needs.
view Ruler(strip: Strip) {
  live angle = scene.previewed_wall.angles[strip]
  live least = @angle + scene.previewed_wall.reach(strip, -1)
  live most = @angle + scene.previewed_wall.reach(strip, 1)

  <div class="ruler" aria-hidden="true">
    for notch in -end_stop..=end_stop {
      <span
        data-notch={notch}
        class.free={@least <= notch <= @most}
        class.here={notch == @angle}
        class.goal={notch == play.game.goal.angles[strip]}
      ></span>
    }
  </div>
}

// Each of the ruler's marks, with its meaning.
pub view RulerKey() {
  <dl class="ruler-key">
    <dt><div class="ruler" role="img" aria-label="Blue bar"><span class="here"></span></div></dt>
    <dd>"Where the strip is now"</dd>
    <dt><div class="ruler" role="img" aria-label="Green ring"><span class="goal"></span></div></dt>
    <dd>"Where the outline needs it"</dd>
    <dt><div class="ruler" role="img" aria-label="Tall tick"><span class="free"></span></div></dt>
    <dd>"A notch that it can reach"</dd>
    <dt><div class="ruler" role="img" aria-label="Faint dot"><span></span></div></dt>
    <dd>"A notch that's out of reach for now"</dd>
  </dl>
}
