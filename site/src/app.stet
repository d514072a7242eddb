import browser
import random
import ./art/picture
import ./film/film
import ./sets/warehouse
import ./ui/painter { Painter }

fn play(canvas: HTMLCanvasElement) {
  pen = canvas.get_context("2d") else return
  var rng = random.new(1)
  reel = film.shoot(warehouse.stage(edit rng), 1, 1)
  painter = Painter { pen, tint: reel.scene.tint }
  loop {
    seconds = await Window.next_frame() / 1000.0
    painter.begin()
    painter.paint(picture.still(reel, seconds.floor_mod(film.length)))
  }
}

view Page() {
  <main>
    <canvas
      width="1200"
      height="900"
      role="img"
      aria-label="The film"
      on.mount={await play(element)}
    ></canvas>
  </main>
}
