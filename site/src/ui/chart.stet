// The logbook's chart of the latest speed reels, each above or below the line of true speed.
import ../rules/eyesight
import ../rules/marks { Guess }
import ../rules/pace
import ./words

pub view Chart(guesses: List<Guess>) {
  live charted = eyesight.charted(guesses)

  // The notches from the line to either edge, which go up by half an octave to take in every mark.
  live reach = 12 * max(1, (@charted.map(guess => guess.error().abs()).max() else 0).ceil_div(12))

  <div class="chart">
    <p>{words.speed_error(pace.speedup(F64(@reach)))}</p>
    <ol aria-label="Your latest speed reels, oldest first">
      for at, guess in @charted key at {
        rise = 50.0 * F64(guess.error()) / F64(@reach)
        <li>
          <span
            class="stem"
            style.top="{50.0 - max(rise, 0.0)}%"
            style.height="{rise.abs()}%"
          ></span>
          <span
            class="mark {guess.reel.setting.motion().name}"
            role="img"
            aria-label={words.mark(guess)}
            title={words.mark(guess)}
            style.top="{50.0 - rise}%"
          ></span>
        </li>
      }
    </ol>
    <p>{words.speed_error(pace.speedup(F64(-@reach)))}</p>
    <p class="legend">
      <span><i class="fall"></i>"Fall"</span>
      <span><i class="swing"></i>"Swing"</span>
      <span><i class="true-speed"></i>"True speed"</span>
      <span>
        if @charted.is_empty() { "Each reel will leave a mark." } else { "Oldest on the left" }
      </span>
    </p>
  </div>
}
