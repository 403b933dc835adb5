// The day's figures, in words.
import ./game
import ./rules/water { drop_count }

pub view Accounts() {
  live in_canal = game.today.water.in_canal.size
  live in_fields = game.today.water.in_fields.sum()
  live lost = game.today.water.lost_to_sun

  <p class="accounts">
    <span><b>"{@in_canal}"</b>" in the canal"</span>
    " + "
    <span><b>"{@in_fields}"</b>" in fields"</span>
    " + "
    <span><b>"{@lost}"</b>" to the sun"</span>
    " = "
    <span><b>"{drop_count}"</b>" drops"</span>
  </p>
}
