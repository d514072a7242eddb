// The logbook, as it lies open. It's drawn from the saved answers alone, and package.stet keeps it
// from the show that's on.
import fields
import icons { Icon }
import extra/data_table
import widgets/dialog
import ../rules/eyesight { Trick }
import ../rules/gravity
import ../rules/logbook { Logbook }
import ../rules/marks { Call, Guess }
import ../rules/playbill { Drill, DrillPlan, longest_drill, shortest_drill }
import ../rules/reels_box
import ./archive
import ./archive/answers
import ./chart { Chart }
import ./words

pub var is_open = false

// It's text, so that the box keeps whatever is typed, even if that's no number.
var typed_length = "6"

pub fn open() { @is_open = true }

pub view LogbookButton() {
  <button class="ghost small" on.click={open()}>
    <Icon name={icons.book_open}/><span>"Logbook"</span>
  </button>
}

pub view LogbookDialog(can_drill: Bool, on.drill: DrillPlan) {
  live book = Logbook(answers.entries)
  live guesses = @book.guesses()

  fn choose(plan: DrillPlan) {
    on.drill(plan)
    @is_open = false
  }

  <dialog.Dialog class="logbook" aria-label="The logbook" on.close={@is_open = false}>
    <header>
      <h2>"The Logbook"</h2>
      <button autofocus on.click={@is_open = false}>"Close"</button>
    </header>
    <archive.Trouble/>
    if archive.is_loading {
      <p>"Finding the page…"</p>
    } else {
      <h3>"Speed reels"</h3>
      <Rows guesses={@guesses}/>
      <h3>"Latest reels"</h3>
      <Chart guesses={@guesses}/>
      <h3>"Right calls"</h3>
      <Tallies calls={@book.calls()}/>
    }
    <h3>"Drills"</h3>
    <Drills can_drill={can_drill} on.choose={choose(value)}/>
    if not can_drill { <p class="aside">"Drills are offered between shows."</p> }
    <button class="ghost small clear" disabled={archive.is_loading} on.click={ask_to_clear()}>
      <Icon name={icons.eraser}/>"Clear the logbook"
    </button>
  </dialog.Dialog>
}

view Drills(can_drill: Bool, on.choose: DrillPlan) {
  live needs_retyping = can_drill and reels_box.act_length(@typed_length) is none

  fn ask_for(drill: Drill) {
    if reels_box.plan(drill, @typed_length) is some(plan) {
      on.choose(plan)
    } else {
      Window.focus("reels")
    }
  }

  <div class="drills">
    <div>
      <div class="length">
        <label>
          "Reels"
          <input
            id="reels"
            inputmode="numeric"
            autocomplete="off"
            aria-describedby="reels-note"
            aria-invalid={@needs_retyping}
            disabled={not can_drill}
            value={edit @typed_length}
          />
        </label>
        <p id="reels-note" aria-live="polite" class.retype={@needs_retyping}>
          if @needs_retyping {
            "Type an even number from {shortest_drill} to {longest_drill}."
          } else {
            "for falls and swings"
          }
        </p>
      </div>
      <button class="primary" disabled={not can_drill} on.click={ask_for(:falls)}>
        "Drill falls"
      </button>
      <button class="primary" disabled={not can_drill} on.click={ask_for(:swings)}>
        "Drill swings"
      </button>
    </div>
    <div class="models">
      <p>"Always six reels"</p>
      <button class="primary" disabled={not can_drill} on.click={ask_for(:models)}>
        "Drill models"
      </button>
    </div>
  </div>
}

action ask_to_clear() {
  skip if running

  is_sure = await dialog.confirm(
    "Clear the logbook?",
    detail: "This forgets every answer, and your best score.",
    accept: "Clear it",
    decline: "Keep it",
    is_destructive: true,
  )
  if is_sure { archive.clear() }
}

data Row { kind: Text, reels: Text, gravity: Text = "", miss: Text = "", trend: List<Text> = [] }
Row is fields.Fields

fn row(kind: Str, guesses: [Guess]) -> Row {
  if guesses.is_empty() { return Row { kind, reels: "None yet" } }
  Row {
    kind,
    reels: guesses.size.with_commas(),
    gravity: words.acceleration(gravity.believed(guesses)),
    miss: words.percentage(eyesight.typical_miss(guesses)),
    trend: words.trend(guesses),
  }
}

const columns = [
  data_table.column("kind", "Kind", sortable: false),
  data_table.column("reels", "Reels", sortable: false),
  data_table.column("gravity", "Gravity", sortable: false),
  data_table.column("miss", "Typical miss", sortable: false),
]

view Rows(guesses: List<Guess>) {
  live rows: List<Row> = [
    row("Falls", eyesight.of_motion(guesses, :fall)),
    row("Swings", eyesight.of_motion(guesses, :swing)),
    row("All", guesses),
  ]
  live table = data_table.table(@rows, it => it.kind, columns)

  <data_table.Table table={@table} label="Speed reels" cards={false}>
    view cell(it, field) {
      "{@table.cell_text(it, field)}"
      if field == "miss" {
        for line in it.trend { " " <small>{line}</small> }
      }
    }
  </data_table.Table>
}

view Tallies(calls: List<Call>) {
  <dl class="tallies">
    for trick in Trick.all {
      (right, called) = eyesight.tally(calls, trick)
      <div><dt>{trick.title}</dt><dd>"{right.with_commas()} of {called.with_commas()}"</dd></div>
    }
  </dl>
}
