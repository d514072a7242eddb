// The stage, and whatever is projected on it.
import browser
import ../art/picture
import ../film/projector { Projector }
import ./game
import ./painter { Painter }
import ./words

// What a screen shows.
type Feed = pedaled | true_speed

pub view Stage() {
  live size = words.stated_size(game.blocking.yardstick)

  <section class="stage" aria-label="Stage">
    match game.show.stage {
      :title => {
        <TitleCard/>
        <Screen feed={:pedaled} title="Practice film">{@size}</Screen>
      }
      :pedaling(reel) => <Screen feed={:pedaled} title={reel.setting.title}>{@size}</Screen>
      :comparing(guess) => {
        <Screen feed={:pedaled} title="Your speed">{words.cadence(guess.pace)}</Screen>
        <Screen feed={:true_speed} title="True speed">{words.cadence(guess.reel.true_pace)}</Screen>
      }
      else => <p>"Intermission"</p>
    }
  </section>
}

view TitleCard() {
  <article class="intertitle">
    <p class="billing">"The Bicycle Picture House presents"</p>
    <h2>"Pedal the Projector"</h2>
    <p>
      "Nobody wrote down how fast these films should run. Pedal until things fall, swing and "
      "splash as they do in life."
    </p>
    <p class="billing">"Twelve short reels, with gravity as itself"</p>
  </article>
}

view Screen(feed: Feed, title: Str, children: view()) {
  <figure>
    <div class="screen">
      <canvas
        width="1200"
        height="900"
        role="img"
        aria-label={title}
        on.mount={await project(element, feed)}
      ></canvas>
    </div>
    <figcaption><strong>{title}</strong><span>children()</span></figcaption>
  </figure>
}

fn project(canvas: HTMLCanvasElement, feed: Feed) {
  pen = canvas.get_context("2d") else return
  loop {
    match feed {
      :pedaled => paint_film(pen, game.cinema.projector)
      :true_speed => if game.cinema.alongside is some(other) { paint_film(pen, other) }
    }

    _ = await Window.next_frame()
  }
}

fn paint_film(pen: CanvasRenderingContext2D, projector: Projector) {
  painter = Painter { pen, tint: projector.film.scene.tint }
  painter.begin()
  painter.paint(picture.still(projector.film, projector.playhead))
}
