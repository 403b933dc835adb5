// The canvas that the day is played on.
import browser

import ./game
import ./picture/easel { Easel, scale_for }

pub view Stage() {
  <canvas
    id="valley"
    role="img"
    aria-label="A crayon valley, where a canal winds past seven farms"
    on.mount={await animate(element)}
  ></canvas>
}

fn animate(canvas: HTMLCanvasElement) {
  var sheets = Easel(canvas, game.today.valley, scale_for(canvas))
  var last_frame = await Window.next_frame()
  loop {
    if sheets.seed != game.today.valley.seed or sheets.scale != scale_for(canvas) {
      sheets = Easel(canvas, game.today.valley, scale_for(canvas))
    }

    sheets.draw(game.today, game.lag, last_frame / 1000.0)
    now = await Window.next_frame()
    game.pass_time((now - last_frame) / 1000.0)
    last_frame = now
  }
}
