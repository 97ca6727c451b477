// The table of rays agrees with the sums on coordinates. The build tries every cell, and these
// lemmas pass on what it found.
part of hex

const do_rays_run_straight: Bool =
  cells.all(from => directions.all(direction => runs_straight(from, direction)))

const do_rays_miss_nothing: Bool = cells.all(from => cells.all(to => is_on_its_ray(from, to)))

fn runs_straight(from: Cell, direction: Direction) -> Bool {
  for i, to in ray(from, direction) {
    if direction_to(from, to) != direction or distance(from, to) != i + 1 { return false }
  }

  true
}

fn is_on_its_ray(from: Cell, to: Cell) -> Bool {
  direction = direction_to(from, to) else return distance(from, to) != 1
  ray(from, direction).get(distance(from, to) - 1) == to
}

pub proof fn ray_runs_straight(from: Cell, direction: Direction) {
  claim every i, to in ray(from, direction) {
    to != from and direction_to(from, to) == direction and distance(from, to) == i + 1
  }

  prove do_rays_run_straight
  prove cells[from] == from and directions[direction] == direction
  prove runs_straight(from, direction)
}

pub proof fn ray_reaches(from: Cell, to: Cell) {
  claim if distance(from, to) == 1 { direction_to(from, to) is not none }
  claim if direction_to(from, to) is some(direction) {
    ray(from, direction).get(distance(from, to) - 1) == to
  }

  prove do_rays_miss_nothing
  prove is_on_its_ray(from, to)
}
