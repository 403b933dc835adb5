// The end of the day: the harvest picture, and saving it.
import browser
import widgets/toasts

import ./game
import ./picture/crayon { keep_painted }
import ./picture/harvest_picture { paint_harvest }
import ./rules/verdict { count_fair, is_won_by_paddle, paddle_praise, verdict_on }

pub fn summary() -> Text {
  shares = game.today.water.in_fields
  praise = if is_won_by_paddle(shares, game.today.has_used_planks) {
    " {paddle_praise}"
  } else {
    ""
  }

  "{verdict_on(shares).headline}{praise} ({count_fair(shares)} of 7 had a fair share)"
}

fn paint(canvas: HTMLCanvasElement) {
  paint_harvest(canvas, game.today.water, game.today.valley.seed, game.today.has_used_planks)
}

pub view HarvestPicture() {
  <canvas
    id="harvest"
    role="img"
    aria-label="The harvest: {summary()}"
    on.mount={await keep_painted(element, paint)}
  ></canvas>
}

// Gives none if the canvas is blank. The graphics can be gone before the browser says so, so this
// goes by a copy that's kept off the graphics card, and is the one that's saved.
fn photograph(canvas: HTMLCanvasElement) -> Blob? {
  photo = document.create_element("canvas")
  photo.width = canvas.width
  photo.height = canvas.height
  pen = try photo.get_context("2d", will_read_frequently: true)
  pen.draw_image(canvas, 0, 0)
  opacity = pen.get_image_data(photo.width / 2, photo.height / 2, 1, 1).data.list()[3]
  if opacity < 255 { return none }

  // The paper's grain makes a PNG several times the size of a JPEG.
  await photo.blob("image/jpeg")
}

pub action save_picture() {
  skip if running

  name = "harvest-in-valley-{game.today.valley.seed}.jpg"
  if await photograph(document.element("canvas#harvest")) is some(picture) {
    Files.download(File([picture], name))
  } else {
    toasts.show("The picture couldn't be saved.", kind: :error)
  }
}
