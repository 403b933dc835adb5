// The end of the day: the harvest picture, and saving it.
import browser
import widgets/toasts

import ./game
import ./picture/harvest_picture { paint_harvest }
import ./rules/verdict { count_fair, is_won_by_paddle, paddle_praise, verdict_on }

pub fn summary() -> Text {
  shares = game.today.water.in_fields
  praise = if is_won_by_paddle(shares, game.today.has_used_planks) {
    " {paddle_praise}"
  } else {
    ""
  }

  "{verdict_on(shares).headline}{praise} ({count_fair(shares)} of 7 had a fair share)"
}

pub view HarvestPicture() {
  <canvas
    id="harvest"
    role="img"
    aria-label="The harvest: {summary()}"
    on.mount={paint_harvest(
      element, game.today.water, game.today.valley.seed, game.today.has_used_planks,
    )}
  ></canvas>
}

// The paper's grain makes a PNG several times the size of a JPEG.
pub action save_picture() {
  skip if running

  name = "harvest-in-valley-{game.today.valley.seed}.jpg"
  if await document.element("canvas#harvest").blob("image/jpeg") is some(picture) {
    Files.download(File([picture], name))
  } else {
    toasts.show("The picture couldn't be saved.", kind: :error)
  }
}
