// Decides which rays make the picture, and which are withheld to judge it.

import random
import ./equations { Equation, count_rays }

pub type Role =
  | fitted        // It was used to make the picture.
  | withheld      // It was only used to choose among the passes.
  | set_aside     // It disagreed with the rest, so it wasn't used.
  | no_free_cell  // It crosses only known cells or none at all, so it has nothing to add.

// Sets aside the suspects, and withholds the given share of the useful rays, rounded up. It
// withholds fewer if it has to, so that no cell loses its last fitted ray that way.
pub fn assign_roles(
  equations: [Equation],
  cell_count: Size,
  withheld_share: F64,
  seed: Int,
  suspects: [Size] = [],
) -> List<Role> {
  require 0.0 <= withheld_share < 1.0

  // A suspect is set aside if any other ray can speak against it, and no other ray is.
  claim result.size == equations.size
  claim every ray, role in result {
    (role == :set_aside) == (suspects.has(ray) and shares_a_cell(equations, ray))
  }

  var roles = equations.map(it => if it.cells.is_empty() { Role.no_free_cell } else { Role.fitted })
  var candidates = rays_with(roles, :fitted)
  crossing = count_rays(equations, candidates, cell_count)
  wanted = withheld_share * F64(candidates.size)
  for ray in suspects {
    if equations[ray].cells.any(cell => crossing[cell] > 1) { roles[ray] = :set_aside }
  }

  var counts = count_fitted(equations, roles, cell_count)

  // A regular choice, such as every tenth ray, could fall in step with the survey's own layout.
  var rng = random.new(seed), withheld = 0
  rng.shuffle(edit candidates)
  for ray in candidates {
    if F64(withheld) >= wanted { break }
    if roles[ray] == :fitted and release(equations[ray], edit counts) {
      roles[ray] = :withheld
      withheld += 1
    }
  }

  roles
}

spec fn shares_a_cell(equations: [Equation], ray: Int) -> Bool {
  0 <= ray < equations.size and any other, equation in equations {
    other != ray and any cell in equation.cells { equations[ray].cells.has(cell) }
  }
}

// Returns how many fitted rays cross each free cell. The picture says nothing of a cell with none.
pub fn count_fitted(equations: [Equation], roles: [Role], cell_count: Size) -> List<Int> {
  count_rays(equations, rays_with(roles, :fitted), cell_count)
}

pub fn rays_with(roles: [Role], wanted: Role) -> List<Size> {
  var rays = List<Size>()
  for ray, role in roles {
    if role == wanted { rays.push(ray) }
  }

  rays
}

// Takes a ray out of the cells' counts, or returns false if that would leave a cell with none.
fn release(equation: Equation, edit counts: [Int]) -> Bool {
  if equation.cells.any(cell => counts[cell] <= 1) { return false }
  for cell in equation.cells { counts[cell] -= 1 }
  true
}
