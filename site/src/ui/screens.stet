// The stage, and whatever is projected on it.
import browser
import ../cinema
import ../rules/show
import ./credits { CreditsCard }
import ./feed { Feed, tint }
import ./game
import ./painter { Painter }
import ./words

pub view Stage() {
  live size = words.stated_size(game.blocking.yardstick)

  // The browser scrolls to the button that takes the focus, which may leave the films out of sight.
  // So each screen starts from the top, and goes down only as far as it has to.
  task open_on_what_matters {
    restart on game.show.stage

    Window.scroll("html", 0, 0)
    for id in parts_to_show(game.show.stage) { Window.scroll_into_view(id) }
  }

  <section class="stage" aria-label="Stage">
    match game.show.stage {
      :title => {
        <TitleCard/>
        <Screen feed={:first} title="Practice film">{@size}</Screen>
      }
      :pedaling(reel) => <Screen feed={:first} title={reel.setting.title}>{@size}</Screen>
      :comparing(guess) => {
        <Screen feed={:first} title="Your speed">{words.cadence(guess.pace)}</Screen>
        <Screen feed={:second} title="True speed">{words.cadence(guess.reel.true_pace)}</Screen>
      }
      :intermission => {
        <IntermissionCard/>
        <Screen feed={:second} title="In the studio">
          {words.build_name(cinema.sample_build)}
        </Screen>
      }
      :judging(reel) => {
        <Screen feed={:first} title={reel.setting.title}>
          {words.billed_size(game.blocking.yardstick)}
        </Screen>
      }
      :unmasking(_) => {
        <Screen feed={:first} title="On the screen">"as you saw it"</Screen>
        <Screen feed={:second} title="On the set">"as fast as it happened"</Screen>
      }
      :credits => {
        <CreditsCard/>
        <Screen feed={:second} title="Your world">"among the others, in m/s²"</Screen>
      }
      :drill_end => <DrillCard/>
    }
  </section>
}

// If the window is too short for them all, the last one wins.
fn parts_to_show(stage: show.Stage) -> List<Text> {
  match stage {
    :pedaling(_) => ["throttle", "screen-first"]
    :judging(_) => ["screen-first"]
    :comparing(_) | :unmasking(_) => ["headline", "screen-first"]
    :credits => ["gravity"]
    :title | :intermission | :drill_end => []
  }
}

view TitleCard() {
  <article class="intertitle">
    <p class="billing">"The Bicycle Picture House presents"</p>
    <h2>"Pedal the Projector"</h2>
    <p>
      "Nobody wrote down how fast these films should run. Pedal until things fall, swing and "
      "splash as they do in life."
    </p>
    <p class="billing">"Twelve short reels, with gravity as itself"</p>
  </article>
}

view IntermissionCard() {
  <article class="intertitle">
    <p class="billing">"Part two"</p>
    <h2>"Giants or Toys?"</h2>
    <p>
      "Small things finish falling sooner. So a studio films its model with a fast camera, and "
      "plays it back slowly. Can you tell?"
    </p>
    <p class="billing">"Time the falls, and watch the water"</p>
  </article>
}

view DrillCard() {
  <article class="intertitle">
    <p class="billing">"The end of the drill"</p>
    <h2>{words.score(game.show)}</h2>
    <p>"The logbook shows how your eye is coming along."</p>
  </article>
}

view Screen(feed: Feed, title: Str, children: view()) {
  <figure id="screen-{feed.name}">
    <div class="screen">
      <canvas role="img" aria-label={title} on.mount={await project(element, feed)}></canvas>
    </div>
    <figcaption><strong>{title}</strong><span>children()</span></figcaption>
  </figure>
}

fn project(canvas: HTMLCanvasElement, feed: Feed) {
  pen = canvas.get_context("2d") else return
  loop {
    painter = Painter { pen, tint: tint(game.cinema) }
    painter.begin()
    painter.paint(feed.sketch(game.cinema))
    _ = await Window.next_frame()
  }
}
