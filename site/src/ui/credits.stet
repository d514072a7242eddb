// The closing credits, and the "Reel by reel" table.
import browser
import fields
import icons { Icon }
import extra/data_table
import widgets/dialog
import widgets/toasts
import ../rules/gravity
import ../rules/show { Show }
import ./archive
import ./game
import ./words

pub view CreditsCard() {
  live believed = gravity.believed(game.show.guesses)

  <article class="intertitle credits">
    <p class="billing">"The end"</p>
    <p>"You seem to believe that gravity is"</p>
    <h2 id="gravity">{words.acceleration(@believed)}</h2>
    <p>{words.home_world(game.show.guesses)}</p>
    <dl>
      <dt>"Gravity, as itself"</dt>
      <dd>{words.acceleration(gravity.earth)}</dd>
      <dt>"Your reels ranged"</dt>
      <dd>{words.gravity_range(game.show.guesses)}</dd>
      <dt>"Models that fooled you"</dt>
      <dd>{words.times_fooled(game.show.calls)}</dd>
    </dl>
  </article>
}

pub view Ending() {
  var shows_reel_by_reel = false

  <div class="report">
    <h2>{words.score(game.show)}</h2>
    <p>
      "A model 25 times smaller falls 5 times sooner. Slow its film 5 times, and only the water "
      "knows."
    </p>
    <div class="row">
      <button on.click={@shows_reel_by_reel = true}><Icon name={icons.film}/>"Reel by reel"</button>
      <button on.click={await copy_challenge()}>
        <Icon name={icons.ticket}/>"Challenge a friend"
      </button>
      <span class="best">{words.best_score(archive.best_stars)}</span>
    </div>
    if game.sitting.has_seen_before() {
      <p class="seen">"With reels seen before, this show can't set the best."</p>
    }
  </div>
  <button class="primary big" autofocus on.click={game.start_again()}>"Another show"</button>
  if @shows_reel_by_reel { <ReelByReel on.close={@shows_reel_by_reel = false}/> }
}

fn copy_challenge() {
  link = "{window.location.origin}{window.location.pathname}?show={game.show.number}"
  if await Clipboard.write("{words.boast(game.show)} Try the same reels: {link}") {
    toasts.show("Copied your result, with a link to the same reels.", kind: :success)
  } else {
    toasts.show("This browser wouldn't copy it. The link is {link}", kind: :error, duration: 0s)
  }
}

data Row { number: Int, film: Text, truth: Text, answer: Text, stars: Int }
Row is fields.Fields

fn rows(finished: Show) -> List<Row> {
  var all = List<Row>()
  for guess in finished.guesses {
    all.push(Row {
      number: all.size + 1,
      film: guess.reel.setting.title,
      truth: words.cadence(guess.reel.true_pace),
      answer: "{words.cadence(guess.pace)}, {words.speed_error(guess.speed())}",
      stars: guess.stars(),
    })
  }

  for call in finished.calls {
    all.push(Row {
      number: all.size + 1,
      film: call.reel.setting.title,
      truth: words.build_name(call.reel.build),
      answer: if call.verdict == :model { "A model" } else { "Full size" },
      stars: call.stars(),
    })
  }

  all
}

view ReelByReel(on.close) {
  live columns = [
    data_table.column("number", "Reel"),
    data_table.column("film", "Film"),
    data_table.column("truth", "The truth", sortable: false),
    data_table.column("answer", "Your answer", sortable: false),
    data_table.column("stars", "Stars", numeric: true),
  ]
  live table = data_table.table(rows(game.show), row => "{row.number}", @columns)

  <dialog.Dialog class="reel-by-reel" aria-label="Reel by reel" on.close={on.close()}>
    <header>
      <h2>"Reel by reel"</h2>
      <button autofocus on.click={on.close()}>"Close"</button>
    </header>
    <data_table.Table table={@table} label="Reels"/>
  </dialog.Dialog>
}
