// The harbors of the bay, and how long it takes to row between them.

// `column` and `row` are the harbor's cell on the drawn chart.
pub table Harbor | title: Str | column: Int | row: Int {
  ashwick        | "Ashwick"  | 6           | 3
  brackby        | "Brackby"  | 17          | 1
  culver         | "Culver"   | 30          | 2
  dunlin         | "Dunlin"   | 32          | 7
  eelmouth       | "Eelmouth" | 20          | 9
  fulmar         | "Fulmar"   | 7           | 8
}

pub const longest_row = 55

// The rows and the columns are in the order of `Harbor`.
const rowing_table: [[Int; 6]; 6] = [
  [0, 25, 50, 55, 40, 20],
  [25, 0, 25, 40, 35, 35],
  [50, 25, 0, 20, 35, 50],
  [55, 40, 20, 0, 25, 50],
  [40, 35, 35, 25, 0, 25],
  [20, 35, 50, 50, 25, 0],
]

pub fn rowing_minutes(from: Harbor, to: Harbor) -> Int {
  claim 0 <= result <= longest_row
  claim (result == 0) == (from == to)

  rowing_table[Int(from)][Int(to)]
}

pub proof fn takes_as_long_to_row_back(from: Harbor, to: Harbor) {
  claim rowing_minutes(from, to) == rowing_minutes(to, from)
}

// Without this, the officer could call a crossing impossible that a clever route would make.
pub proof fn no_detour_is_quicker(from: Harbor, via: Harbor, to: Harbor) {
  claim rowing_minutes(from, to) <= rowing_minutes(from, via) + rowing_minutes(via, to)
}
