// The canvas that the day is played on, and what each press, move and release on it does.
import browser

import ./dialogs
import ./game
import ./hand
import ./picture/easel { Easel, scale_for }
import ./rules/day { Day }
import ./rules/planks { Plank, with_tag_at }
import ./rules/sky { day_ticks }
import ./rules/vector { Vector }

pub view Stage() {
  <canvas
    id="valley"
    role="img"
    aria-label="A crayon valley, where a canal winds past seven farms"
    tabindex="0"
    class.playing={game.phase == :playing}
    style.cursor={cursor_for_tags()}
    on.pointerdown={press(event)}
    on.mousedown={press_right(event)}
    on.contextmenu.prevent={}
    on.pointermove={if hand.is_holding(event) { drag(event) } else { hand.follow(event) }}
    on.pointerup={release(event)}
    on.pointerleave={hand.leave(event)}
    on.pointercancel={hand.leave(event)}
    on.mount={await animate(element)}
  ></canvas>
  if game.phase == :dawn {
    <p class="banner">
      <strong>"Can you get 70 drops to everyone, even Ines at the far end?"</strong>
      if game.is_plank_next {
        "Press the canal to lay a plank, or press a plank to lift it."
      } else {
        "Press the picture to let the water go, and shoo it along with your paddle."
      }
    </p>
  } else if game.phase == :paused {
    // It changes sides a little after noon, when the sun's caption has cleared the left one.
    <p class="banner" class.afternoon={game.today.tick > day_ticks * 7 / 12}>
      <strong>"Paused"</strong>
      if game.is_plank_next { "Press the canal or a plank." } else { "Press the picture to go on." }
    </p>
  }
}

fn plank_tagged_at(point: Vector) -> Plank? {
  with_tag_at(game.today.planks, game.today.valley.canal, point)
}

// Away from the tags, the style sheet chooses. After Plank, a press on a tag would lift it.
fn cursor_for_tags() -> Literal? {
  if hand.is_mouse_holding { return "grabbing" }
  plank = plank_tagged_at(try hand.mouse)
  if plank is none or game.is_plank_next { none } else { "grab" }
}

// A mouse slaps the water when it's pressed. A finger has to be down to hold the paddle at all, so
// it takes a quick tap.
fn press(event: PointerEvent) {
  // A press that takes hold of a plank does nothing else.
  claim if take_hold returned true {
    game.slap never called and game.play never called and game.lay_or_lift never called
  }

  // One that comes too soon after a question or Help does nothing at all.
  claim if dialogs.closed_just_before returned true {
    game.slap never called
      and game.play never called
      and game.lay_or_lift never called
      and take_hold never called
      and hand.take_paddle never called
  }

  if event.button != 0 or dialogs.closed_just_before(event.time_stamp) { return }
  if game.is_plank_next { return game.lay_or_lift(hand.point_of(event)) }
  if take_hold(event) { return }
  hand.take_paddle(event, may_be_tap: event.touch and game.phase == :playing)
  if not event.touch { game.slap() }
  game.play()
}

// Returns false if the press isn't on a tag.
fn take_hold(event: PointerEvent) -> Bool {
  // It never slaps, starts or resumes the day, moves it on, or lays, lifts or slides a plank.
  claim Day.slap never called and game.play never called and Day.advance never called
  claim Day.lay_or_lift never called and Day.slide never called

  hand.begin_hold(event, plank_tagged_at(hand.point_of(event)) else return false)
  true
}

fn drag(event: PointerEvent) {
  // It never slaps, starts or resumes the day, moves it on, or lays or lifts a plank.
  claim Day.slap never called and game.play never called and Day.advance never called
  claim Day.lay_or_lift never called

  hand.follow_holder(event)
  game.slide_held_planks()
}

fn release(event: PointerEvent) {
  // Letting go of a plank does nothing else.
  claim if hand.is_holding returned true { game.slap never called }
  claim game.play never called and game.lay_or_lift never called

  if hand.is_holding(event) { return hand.end_hold(event) }
  if hand.ends_tap(event) { game.slap() }
}

// A pointerdown would miss this while the left button is held, and a contextmenu would also come
// from a finger that holds the paddle still.
fn press_right(event: PointerEvent) {
  if event.button == 2 { game.lay_or_lift(hand.point_of(event)) }
}

fn animate(canvas: HTMLCanvasElement) {
  // The harvest took the last canvas away, so it never heard its pointers leave.
  hand.forget_pointers()

  var sheets = Easel(canvas, game.today.valley, scale_for(canvas))
  var last_frame = await Window.next_frame()
  loop {
    if sheets.seed != game.today.valley.seed
        or sheets.scale != scale_for(canvas)
        or sheets.is_wiped() {
      sheets = Easel(canvas, game.today.valley, scale_for(canvas))
    }

    paddle_at = if game.phase == :playing { hand.paddle } else { game.today.paddle.position }
    sheets.draw(game.today, game.news, paddle_at, game.lag, last_frame / 1000.0)
    now = await Window.next_frame()
    game.pass_time((now - last_frame) / 1000.0)
    last_frame = now
  }
}
