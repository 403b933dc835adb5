// The farmers' habits: what each one looks at, and when that opens their gate.
import ./water { Farm, farm_count }

pub const drops_per_leaf = 10

pub type Habit =
  | envious(neighbor: Farm)
  | proud(neighbor: Farm)
  | dainty
  | copycat
  | contrary
  | sneaky
  | shady
  | patient

// All that there is to see at one moment. Each list has an item for each farm.
pub data Scene {
  drops_in_field: List<Size>,
  has_wet_feet: List<Bool>,
  is_paddle_near: List<Bool>,
  is_water_near: List<Bool>,
  is_sun_hidden: Bool,
}
  where drops_in_field.size == farm_count
    and has_wet_feet.size == farm_count
    and is_paddle_near.size == farm_count
    and is_water_near.size == farm_count

// Beans grow a leaf at a time, and farmers compare them by counting leaves.
pub fn leaves_for(drops: Size) -> Size { drops / drops_per_leaf }

pub fn Scene.leaves(self, farm: Farm) -> Size { leaves_for(@drops_in_field[farm]) }

pub fn Habit.wants_open(self, farm: Farm, scene: Scene, is_upstream_open: Bool) -> Bool {
  match self {
    :envious(neighbor) => scene.leaves(neighbor) > scene.leaves(farm)
    :proud(neighbor) => scene.leaves(neighbor) > scene.leaves(farm) + 1
    :dainty => not scene.has_wet_feet[farm]
    :copycat => is_upstream_open
    :contrary => not is_upstream_open
    :sneaky => not scene.is_paddle_near[farm]
    :shady => scene.is_sun_hidden
    :patient => scene.is_water_near[farm]
  }
}

// The habits as the notebook words them. It's kept apart from `wants_open`, which it checks.
pub spec fn are_kept(habits: [Habit], scene: Scene, gates: [Bool]) -> Bool {
  habits.size == 7 and gates.size == 7 and every farm in 0..7 {
    match habits[farm] {
      :envious(neighbor) => gates[farm] == (lead_in_leaves(scene, neighbor, farm) >= 1)
      :proud(neighbor) => gates[farm] == (lead_in_leaves(scene, neighbor, farm) >= 2)
      :dainty => gates[farm] != scene.has_wet_feet[farm]
      :copycat => gates[farm] == (farm > 0 and gates[farm - 1])
      :contrary => gates[farm] != (farm > 0 and gates[farm - 1])
      :sneaky => gates[farm] != scene.is_paddle_near[farm]
      :shady => gates[farm] == scene.is_sun_hidden
      :patient => gates[farm] == scene.is_water_near[farm]
    }
  }
}

spec fn lead_in_leaves(scene: Scene, ahead: Farm, behind: Farm) -> Int {
  scene.drops_in_field[ahead] / 10 - scene.drops_in_field[behind] / 10
}

// Says which gates are open. They're settled from the spring down, so that a farmer who watches the
// gate upstream is never a moment behind it.
pub fn gates_for(habits: [Habit], scene: Scene) -> List<Bool> {
  require habits.size == farm_count
  claim are_kept(habits, scene, result)

  var gates = List<Bool>()
  for farm in 0..farm_count {
    is_upstream_open = farm > 0 and gates[farm - 1]
    gates.push(habits[farm].wants_open(farm, scene, is_upstream_open))
  }

  gates
}

// What a farmer's eyes are on.
pub type Focus = beans_of(Farm) | own_feet | upstream_gate | paddle | sun | water

pub table Habit.focus(self) -> Focus {
  :envious(neighbor)    => :beans_of(neighbor)
  :proud(neighbor)      => :beans_of(neighbor)
  :dainty               => :own_feet
  :copycat or :contrary => :upstream_gate
  :sneaky               => :paddle
  :shady                => :sun
  :patient              => :water
}

// A farmer reacts only to what they look at. While that stays the same, so does their gate,
// whatever else changes. One who looks at a neighbor's beans also knows the height of their own.
pub proof fn reacts_only_to_focus(
  habit: Habit,
  farm: Farm,
  before: Scene,
  after: Scene,
  was_upstream_open: Bool,
  is_upstream_open: Bool,
) {
  require match habit.focus() {
    :beans_of(other) =>
      before.leaves(other) == after.leaves(other) and before.leaves(farm) == after.leaves(farm)
    :own_feet => before.has_wet_feet[farm] == after.has_wet_feet[farm]
    :upstream_gate => was_upstream_open == is_upstream_open
    :paddle => before.is_paddle_near[farm] == after.is_paddle_near[farm]
    :sun => before.is_sun_hidden == after.is_sun_hidden
    :water => before.is_water_near[farm] == after.is_water_near[farm]
  }

  claim habit.wants_open(farm, before, was_upstream_open)
    == habit.wants_open(farm, after, is_upstream_open)
}
