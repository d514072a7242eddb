// The rider beside the controls, who pedals at the pace that's set.
import browser
import math { tau }
import ../art/cyclist { cyclist }
import ../rules/pace
import ./game
import ./painter { Painter }

pub view Rider() {
  <canvas
    class="rider"
    role="img"
    aria-label="A rider pedaling the projector"
    on.mount={await ride(element)}
  ></canvas>
}

fn ride(canvas: HTMLCanvasElement) {
  pen = canvas.get_context("2d") else return
  painter = Painter { pen, tint: :amber }
  var turn = 0.0, last_frame = await Window.next_frame()
  loop {
    effort = F64(game.current_pace - pace.slowest) / F64(pace.fastest - pace.slowest)
    painter.begin()
    painter.paint(cyclist(turn, effort))

    now = await Window.next_frame()
    minutes = (now - last_frame) / 60_000.0
    turn = (turn + tau * pace.cadence(game.current_pace) * minutes).floor_mod(tau)
    last_frame = now
  }
}
