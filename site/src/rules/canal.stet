// The canal's shape, as a string of evenly spaced stations from the spring to the far end.
import math { pi }

import ./vector { Vector, xy }

pub const half_width = 30.0
pub const station_gap = 5.0

// The spring is a round pond at the first station, which narrows into the canal.
pub const pond_radius = 112.0
pub const pond_stations = 36

const pool_stations = 25

pub data Station {
  center: Vector,
  downstream: Vector,
  // How far each bank is from the center, for someone who faces downstream.
  left: F64 = half_width,
  right: F64 = half_width,
}

pub fn Station.rightward(self) -> Vector { xy(-@downstream.y, @downstream.x) }
pub fn Station.beside(self, across: F64) -> Vector { @center + @rightward() * across }
pub fn Station.across(self, point: Vector) -> F64 { (point - @center).dot(@rightward()) }

// Slack, shaded water on the outside of a bend.
pub data Pool { station: Int, center: Vector, outward: Vector }

pub data Canal { stations: List<Station>, pools: List<Pool> = [] }

pub fn Canal.new(course: [Vector]) -> Canal {
  centers = evenly_spaced(course)
  var stations = List<Station>()
  for i, center in centers {
    ahead = centers[min(i + 1, centers.size - 1)] - centers[max(i - 1, 0)]
    pond_part = F64(i) / F64(pond_stations)
    width = half_width + (pond_radius - half_width) * hump(pond_part.pow(1.3))
    stations.push(Station { center, downstream: ahead.with_length(1.0), left: width, right: width })
  }

  Canal { stations }
}

fn evenly_spaced(course: [Vector]) -> List<Vector> {
  var here = course[0]
  var points: List<Vector> = [here]
  for next in course {
    while here.distance_to(next) >= station_gap {
      here += (next - here).with_length(station_gap)
      points.push(here)
    }
  }

  points
}

// A smooth hill, which is 1 at 0, and has fallen to nothing by -1 and 1.
pub fn hump(x: F64) -> F64 {
  if x.abs() < 1.0 { (1.0 + (x * pi).cos()) / 2.0 } else { 0.0 }
}

// Widens the outer bank of the bend that's nearest to `near`.
pub fn Canal.dig_pool(edit self, near: Vector, depth: F64) {
  middle = @nearest_station(near)
  apex = copy @stations[middle]
  turns_right = apex.across(@stations[middle + pool_stations].center) > 0.0
  for offset in -pool_stations..=pool_stations {
    extra = depth * hump((F64(offset.abs()) / F64(pool_stations)).pow(1.5))
    edit station = @stations[middle + offset]
    if turns_right { station.left += extra } else { station.right += extra }
  }

  outward = apex.rightward() * (if turns_right { -1.0 } else { 1.0 })
  center = apex.center + outward * (half_width + depth / 2.0)
  @pools.push(Pool { station: middle, center, outward })
}

pub fn Canal.nearest_station(self, point: Vector) -> Int {
  var best = 0
  for i in 1..@stations.size {
    if @is_nearer(point, i, best) { best = i }
  }

  best
}

// The nearest station to a point that was at `station` a moment ago. It's found by walking, so that
// a drop never hops across the land to another stretch.
pub fn Canal.follow(self, station: Int, point: Vector) -> Int {
  var at = station
  while at + 1 < @stations.size and @is_nearer(point, at + 1, at) { at += 1 }
  while at > 0 and @is_nearer(point, at - 1, at) { at -= 1 }
  at
}

fn Canal.is_nearer(self, point: Vector, station: Int, other: Int) -> Bool {
  (gap, other_gap) = (point - @stations[station].center, point - @stations[other].center)
  gap.dot(gap) < other_gap.dot(other_gap)
}

// Brings a point near this station back between the banks. The canal's two ends are round.
pub fn Canal.kept_inside(self, index: Int, point: Vector) -> Vector {
  station = @stations[index]
  if index == 0 or index == @stations.size - 1 {
    return station.center + (point - station.center).limited_to(station.left)
  }

  across = station.across(point)
  point + station.rightward() * (across.clamp(-station.left, station.right) - across)
}

pub fn Canal.is_in_pool(self, index: Int, point: Vector) -> Bool {
  index > pond_stations and @stations[index].across(point).abs() > half_width + 4.0
}
