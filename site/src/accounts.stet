// The day's figures, in words.
import ./game
import ./rules/sky { seconds_to_sunset }
import ./rules/water { drop_count }

pub view Accounts() {
  live in_canal = game.today.water.in_canal.size
  live in_fields = game.today.water.in_fields.sum()
  live lost = game.today.water.lost_to_sun

  <p class="accounts">
    <span><b>"{@in_canal}"</b>" in the canal"</span>
    " + "
    <span><b>"{@in_fields}"</b>" in fields"</span>
    " + "
    <span><b>"{@lost}"</b>" to the sun"</span>
    " = "
    <span><b>"{drop_count}"</b>" drops"</span>
  </p>
}

pub view TimeLeft() {
  live seconds = seconds_to_sunset(game.today.tick)

  <p class="time" role="timer">
    <b>"{@seconds / 60}:{(@seconds % 60).zero_pad(2)}"</b>" to sunset"
  </p>
}
