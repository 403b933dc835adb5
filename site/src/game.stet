// The game's state: the day that's being played, its clock, and each move that changes them.
import router
import widgets/toasts

import ./chimes
import ./hand
import ./picture/leaps { News, news_seconds }
import ./rules/day { Day }
import ./rules/sky { tick_seconds }
import ./rules/valley { Seed, Valley }
import ./rules/vector { Vector }

pub type Phase = dawn | playing | paused | harvest

// A hidden tab gets no frames, so a gap that's longer than this counts as this.
const longest_frame = 0.25

pub live seed: Seed = seed_in(router.query("valley")) else 1

pub var today = Day(Valley(@seed))
pub var phase = Phase.dawn

// Whether the Plank button has claimed the next press on the picture.
pub var is_plank_next = false

// How many seconds the latest tick is ahead of the screen.
pub var lag = 0.0

// What has just happened. It goes on aging in a pause, so that no drop is left in the air.
pub var news: List<News> = []

fn seed_in(query: Str?) -> Seed? { Seed.of(try query?.to_int()) }

task follow_address {
  restart on @seed

  if @seed != @today.valley.seed { go_to_dawn() }
}

pub fn play() {
  if @phase is :dawn | :paused { @phase = :playing }
  chimes.warm_up()
}

pub fn pause() {
  if @phase == :playing { @phase = :paused }
}

pub fn play_or_pause() {
  if @phase == :playing { pause() } else { play() }
}

// These two are for the controls, which have to ask first, as app.stet claims. Sunset and a new
// address, as from Back, don't ask, so they call the two below, which no control can reach.
pub fn harvest_now() { go_to_harvest() }
pub fn start_over() { go_to_dawn() }

fn go_to_harvest() {
  @phase = :harvest
  hand.end_all_holds()
}

fn go_to_dawn() {
  @today = Day(Valley(@seed))
  @phase = :dawn
  @is_plank_next = false
  @lag = 0.0
  @news = []
  hand.end_all_holds()
}

pub fn slap() {
  if @phase != :playing { return }
  if @today.slap(hand.paddle else return) { chimes.splash() }
}

pub fn toggle_plank() { @is_plank_next = not @is_plank_next }

pub fn lay_or_lift(at: Vector) {
  // It never slaps, starts or resumes the day, or moves it on.
  claim Day.slap never called and play never called and Day.advance never called

  @is_plank_next = false
  match @today.lay_or_lift(at) {
    :laid => chimes.thud()
    :lifted => {
      chimes.pop()
      hand.end_holds_on_lifted(@today.planks)
    }
    :too_far => toasts.show("Too far. Planks go across the canal, between Rosa's gate and Ines's.")
    :none_in_hand => toasts.show("All three planks are standing. Lift one first.")
  }
}

pub fn lay_or_lift_at_paddle() {
  if @phase == :harvest { return }
  match hand.aim_for_plank(@today.paddle.position) {
    some(at) => lay_or_lift(at)
    none => toasts.show("B lays a plank at the paddle, which isn't in the picture.")
  }
}

// This is also called as time passes, since what was in a plank's way may have gone.
pub fn slide_held_planks() {
  hand.pull_planks((plank, toward) => @today.slide(plank, toward))
}

// Runs the ticks that have come due. Their length is fixed, so the day goes the same on any screen.
pub fn pass_time(seconds: F64) {
  for edit item in @news { item.age += seconds }
  @news.retain(item => item.age < news_seconds)
  if @phase != :playing { return slide_held_planks() }
  @lag -= min(seconds, longest_frame)
  while @lag < 0.0 and not @today.is_over() {
    hand.move_by_keys(tick_seconds)
    slide_held_planks()
    for event in @today.advance(hand.paddle) {
      chimes.announce(event)
      @news.push(News { event })
    }

    @lag += tick_seconds
  }

  if @today.is_over() { go_to_harvest() }
}
