// All that changes on a farm during the day.
import ../rules/day { Day }
import ../rules/neighbors { neighbor_at }
import ../rules/valley { Valley, gate_offset }
import ../rules/vector { Vector, xy }
import ../rules/water { Farm }
import ./crayon { Crayon, drop_blue, ink, leaf_green, oval, wood }
import ./farmer { Stance, draw_farmer, mood_for }
import ./fields { Patch, beans_foot, draw_beans }
import ./gaze
import ./leaps { News, news_seconds, still_leaping }
import ./lettering { write }

pub const gate_brown = "#8a4416"
pub const ditch_blue = "#7fd4ff"

const slide_seconds = 0.15

// One farm at one moment.
pub data Farmyard { today: read Day, news: [News], farm: Farm, seconds: F64 }

pub fn draw_ditch(crayon: Crayon, valley: Valley, farm: Farm) {
  corners = [xy(-19.0, -29.0), xy(-17.0, -54.0), xy(17.0, -54.0), xy(19.0, -29.0)]
  ditch = corners.map(corner => valley.on_farm(farm, corner + xy(gate_offset, 0.0)))
  crayon.fill(ditch, ditch_blue)
}

// The crop lies under the herd, and the gate and the farmer stand over it.
pub fn Farmyard.draw_crop(self, crayon: Crayon) {
  valley = @today.valley
  owner = neighbor_at(@farm)
  drops = @today.water.in_fields[@farm]
  landed = drops - still_leaping(@news, @farm)
  Patch.on_farm(valley, @farm).draw_strokes(crayon, landed, owner.color)
  pole = valley.on_farm(@farm, beans_foot)
  crayon.at(pole, () => draw_beans(crayon, drops, owner.color, @seconds + F64(@farm)))
  label = if drops == 0 { "{owner.title}" } else { "{owner.title} {drops}" }
  write(crayon, label, valley.on_farm(@farm, xy(0.0, -176.0)), 15.0)
}

pub fn Farmyard.draw_sight_line(self, crayon: Crayon) {
  target = gaze.target_of(@today, @farm) else return
  gaze.draw_sight_line(crayon, gaze.eyes_of(@today, @farm), target, @alarm(), @seconds)
}

pub fn Farmyard.draw_keeper(self, crayon: Crayon) {
  owner = neighbor_at(@farm)
  (feet, eyes) = (gaze.feet_of(@today, @farm), gaze.eyes_of(@today, @farm))
  alarm = @alarm()
  if gaze.target_of(@today, @farm) is some(target) {
    gaze.draw_ring(crayon, target, owner.color, alarm)
  }

  if @today.scene.has_wet_feet[@farm] {
    crayon.shape(oval(feet, xy(25.0, 8.0)), ditch_blue, outline: drop_blue)
  }

  @draw_gate(crayon, feet + @stance().hands[0])
  crayon.at(feet, () => draw_farmer(crayon, owner, @stance()))
  if alarm > 0.0 {
    crayon.at(eyes - xy(0.0, 48.0), () => @cry_out(crayon), opacity: alarm)
  }
}

fn Farmyard.cry_out(self, crayon: Crayon) {
  if @today.gates[@farm] {
    write(crayon, "open!", Vector {}, 13.0, color: leaf_green)
  } else {
    write(crayon, "shut!", Vector {}, 13.0, color: gate_brown)
  }
}

fn Farmyard.since_gate_moved(self) -> F64 {
  @news.last_where(item => item.event == :gate_moved(@farm))?.age else news_seconds
}

fn Farmyard.alarm(self) -> F64 { min(news_seconds - @since_gate_moved(), 1.0) }

// How far the gate's board has slid aside, from 0 to 1.
fn Farmyard.openness(self) -> F64 {
  slid = min(@since_gate_moved() / slide_seconds, 1.0)
  if @today.gates[@farm] { slid } else { 1.0 - slid }
}

// The first hand holds the gate's rope.
fn Farmyard.stance(self) -> Stance {
  habit = @today.valley.habits[@farm]
  gateward = if @today.valley.land.is_mirrored { -1.0 } else { 1.0 }
  var mood = mood_for(@today.water.in_fields[@farm])
  if habit == :dainty and @today.scene.has_wet_feet[@farm] { mood = :startled }
  if mood == :glum { mood = :hopeful }  // Nobody gives up before the harvest.
  Stance {
    look: gaze.look_of(@today, @farm, @seconds),
    hands: [xy(gateward * 30.0, -32.0 - 28.0 * @openness()), xy(gateward * -23.0, -31.0)],
    mood,
  }
}

fn Farmyard.draw_gate(self, crayon: Crayon, hand: Vector) {
  if @today.gates[@farm] {
    bob = (@seconds * 6.0).sin() * 2.0
    crayon.line(
      [@by_gate(-8.0, bob + 2.0), @by_gate(0.0, bob - 6.0), @by_gate(8.0, bob + 2.0)],
      "white",
      4.0,
    )
  }

  slide = -39.0 * @openness()
  board = [@by_gate(slide - 15.0, 0.0), @by_gate(slide + 15.0, 0.0)]
  crayon.line([hand, board[0]], ink, 1.6)
  crayon.line(board, ink, 15.0)
  crayon.line(board, gate_brown, 11.5)
  for x in [-21.0, 21.0] {
    crayon.line([@by_gate(x, 9.0), @by_gate(x, -9.0)], ink, 8.5)
    crayon.line([@by_gate(x, 9.0), @by_gate(x, -9.0)], wood, 5.5)
  }
}

// A point that's measured from the middle of the gateway.
fn Farmyard.by_gate(self, x: F64, y: F64) -> Vector {
  @today.valley.on_farm(@farm, xy(gate_offset + x, y - 40.0))
}
