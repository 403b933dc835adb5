// All that changes on a farm during the day.
import ../rules/day { Day }
import ../rules/neighbors { neighbor_at }
import ../rules/vector { xy }
import ../rules/water { Farm }
import ./crayon { Crayon }
import ./fields { Patch, beans_foot, draw_beans }
import ./leaps { News, still_leaping }
import ./lettering { write }

pub fn draw_farm(crayon: Crayon, today: Day, news: [News], farm: Farm, seconds: F64) {
  place = today.valley
  owner = neighbor_at(farm)
  drops = today.water.in_fields[farm]
  Patch.on_farm(place, farm).draw_strokes(crayon, drops - still_leaping(news, farm), owner.color)
  crayon.at(
    place.on_farm(farm, beans_foot),
    () => draw_beans(crayon, drops, owner.color, seconds + F64(farm)),
  )
  write(crayon, "{owner.title} {drops}", place.on_farm(farm, xy(0.0, -178.0)), 15.0)
}
