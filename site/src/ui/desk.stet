// The controls under the stage, and what the projectionist has to say.
import icons { Icon }
import ../rules/marks { Call, Guess }
import ../rules/pace
import ./credits { Ending }
import ./game
import ./logbook_dialog
import ./rider { Rider }
import ./words

pub view Desk() {
  <section class="desk" aria-label="Controls">
    <Rider/>
    match game.show.stage {
      :title => {
        <Pedals>"Try the pedals. This film is true at 60 rpm, but the reels won't be."</Pedals>
        <Onward>"Start the show"</Onward>
      }
      :pedaling(_) => {
        <Pedals>"Too frantic, or too floaty? Pedal until it looks natural."</Pedals>
        <button class="primary big" autofocus on.click={game.guess()}>"That looks natural"</button>
      }
      :comparing(guess) => {
        <GuessReport guess={guess}/>
        <Onward>"Next"</Onward>
      }
      :intermission => {
        <div class="report">
          <h2>"Intermission"</h2>
          <p>
            "The rider holds steady now. The next six reels run just as the studio released them."
          </p>
        </div>
        <Onward>"Start part two"</Onward>
      }
      :judging(_) => <Question/>
      :unmasking(call) => {
        <CallReport call={call}/>
        <Onward>"Next"</Onward>
      }
      :credits => <Ending/>
      :drill_end => <DrillEnding/>
    }
  </section>
}

view Onward(children: view()) {
  <button class="primary big" autofocus on.click={game.go_on()}>children()</button>
}

view Pedals(children: view()) {
  <div class="pedals">
    <p>children()</p>
    <div id="throttle" class="throttle">
      <button on.click={game.nudge(-1)}><Icon name={icons.turtle}/>"Slower"</button>
      <input
        type="range"
        aria-label="Pace"
        aria-valuetext={words.cadence(game.current_pace)}
        min={pace.slowest}
        max={pace.fastest}
        value={game.current_pace}
        on.input={game.pedal(value)}
        on.keydown.enter.prevent={if not event.repeat { game.guess() }}
      />
      <button on.click={game.nudge(1)}><Icon name={icons.rabbit}/>"Faster"</button>
    </div>
    <div class="rhythm">
      <p class="cadence">{words.cadence(game.current_pace)}</p>
      <button on.click={game.stroke(event.time_stamp)}>
        <Icon name={icons.footprints}/>"Tap in rhythm to pedal"
      </button>
    </div>
  </div>
}

view GuessReport(guess: Guess) {
  <div class="report" role="status">
    <h2 id="headline">
      {words.guess_headline(guess)}
      <Stars earned={guess.stars()} most={marks.stars_per_guess}/>
    </h2>
    <p>{words.guess_summary(guess)}</p>
    <p>{words.timing(game.blocking.lead, guess.speed())}</p>
    <SeenBefore/>
  </div>
}

// The question takes the focus, so that Enter doesn't pick an answer by accident.
view Question() {
  <div class="report" tabindex="-1" autofocus>
    <h2>"Full size, or a slowed-down model?"</h2>
    <p>"Do things fall as they should for their size? Does the water look right?"</p>
  </div>
  <div class="verdicts">
    <button class="primary big" on.click={game.call(:full_size)}>"Full size"</button>
    <button class="primary big" on.click={game.call(:model)}>"A model"</button>
  </div>
}

view CallReport(call: Call) {
  <div class="report" role="status">
    <h2 id="headline">
      {words.call_headline(call)}
      <Stars earned={call.stars()} most={marks.stars_per_call}/>
    </h2>
    <p>{words.build_summary(call.reel.build, game.blocking.yardstick)}</p>
    <p>{words.clue(call.reel.build)}</p>
    <SeenBefore/>
  </div>
}

view DrillEnding() {
  <div class="report">
    <p>"Practice is the only cure for a dreamy eye, or a hasty one."</p>
    <div class="row">
      <button on.click={logbook_dialog.open()}>
        <Icon name={icons.book_open}/>"Open the logbook"
      </button>
      <button on.click={game.start_again()}><Icon name={icons.ticket}/>"Another show"</button>
    </div>
  </div>
  <button class="primary big" autofocus on.click={game.drill_again()}>"Drill again"</button>
}

view SeenBefore() {
  if game.sitting.is_latest_seen_before() { <p class="seen">"Seen before, so not logged."</p> }
}

view Stars(earned: Int, most: Int) {
  <span class="stars" role="img" aria-label="{earned} of {most} stars">
    for star in 0..most {
      if star < earned { <span class="earned">"★"</span> } else { <span>"☆"</span> }
    }
  </span>
}
