// Gives as many rows of a table as it can a column of their own, at the least cost in all.
import graph

// The solver takes integers, so costs are scaled to be at most this.
const max_cost = 4e9

// Returns each row's column. `costs` lists one row after another.
pub fn cheapest_pairs(rows: Size, columns: Size, costs: [F64]) -> List<Size?> {
  worst = costs.max() else 0.0
  solve(rows, columns, costs.map(cost => scaled(cost, worst, max_cost)))
}

// Returns each row's column, in a table where a cost of none rules a pair out.
pub fn cheapest_allowed_pairs(costs: [List<F64?>], columns: Size) -> List<Size?> {
  // A pair that's ruled out costs more than all the others together, which leaves them less range.
  all = costs.flat_map(row => row)
  (worst, range) = (all.filter_map(cost => cost).max() else 0.0, max_cost / F64(costs.size + 1))
  chosen = solve(costs.size, columns, all.map(cost => match cost {
    some(amount) => scaled(amount, worst, range)
    none => u32(max_cost)
  }))

  List.filled_by(costs.size, row => {
    column = try chosen[row]
    costs[row][column].map(_ => column)
  })
}

fn scaled(cost: F64, worst: F64, range: F64) -> u32 {
  if cost == 0.0 { 0 } else { u32(cost / worst * range) }
}

fn solve(rows: Size, columns: Size, costs: [u32]) -> List<Size?> {
  graph.min_cost_assignment(rows, columns, costs).map(found => found.map(at => Size(at)))
}
