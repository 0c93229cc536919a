// The figures that float over the sky.
import ./play

pub view Tally() {
  live suspects = play.game.owl.suspects.size

  <dl class="tally">
    <div>
      <dt>"Dives"</dt>
      <dd id="dives">"{play.game.dives.size}"</dd>
    </div>
    <div>
      <dt>"Words she suspects"</dt>
      <dd id="suspects">{@suspects.with_commas()}</dd>
      if not play.game.is_caught() {
        <dd id="reach">"{play.game.ways_out()} within reach"</dd>
      }
    </div>
  </dl>
}
