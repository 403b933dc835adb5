const nobody: List<Bool> = List.filled(7, false)

const dry_morning = Scene {
  drops_in_field: List.filled(7, 0),
  has_wet_feet: nobody,
  is_paddle_near: nobody,
  is_water_near: nobody,
  is_sun_hidden: false,
}

const village: List<Habit> = [
  :dainty, :copycat, :contrary, :envious(4), :sneaky, :proud(4), :patient,
]

fn open_gates(scene: Scene) -> List<Int> {
  gates = gates_for(village, scene)
  [0, 1, 2, 3, 4, 5, 6].filter(farm => gates[farm])
}

test "wet feet shut one gate, and the news runs down the canal at once" {
  expect open_gates(dry_morning) == [0, 1, 4]
  var scene = copy dry_morning
  scene.has_wet_feet[0] = true
  expect open_gates(scene) == [2, 4]
}

test "envy takes one whole leaf, and pride takes two" {
  expect open_gates(Scene { ..dry_morning, drops_in_field: [0, 0, 0, 0, 9, 0, 0] }) == [0, 1, 4]
  expect open_gates(Scene { ..dry_morning, drops_in_field: [0, 0, 0, 9, 10, 0, 0] }) == [0, 1, 3, 4]
  expect open_gates(Scene { ..dry_morning, drops_in_field: [0, 0, 0, 20, 20, 9, 0] })
    == [0, 1, 4, 5]
}

test "the proud farmer's last fair drop has to wait until the neighbor is overwatered" {
  expect not open_gates(Scene { ..dry_morning, drops_in_field: [0, 0, 0, 0, 79, 69, 0] }).has(5)
  expect open_gates(Scene { ..dry_morning, drops_in_field: [0, 0, 0, 0, 80, 69, 0] }).has(5)
}
