// A slow and obvious version of the deductions and of a solver. It shares no code with the engine.

const all_digits: List<u8> = [1, 2, 3, 4, 5, 6, 7, 8, 9]

// `can[cell][digit]` says whether the cell can still take the digit.
pub data Notes { can: [[Bool; 10]; 81] }

pub fn Notes.new() -> Notes { Notes { can: [[true; 10]; 81] } }

pub fn Notes.candidates(self, cell: Int) -> List<u8> {
  all_digits.filter(digit => @can[cell][digit])
}

pub fn Notes.place(edit self, cell: Int, digit: u8) {
  for other in 1..=9 {
    if other != digit { @can[cell][other] = false }
  }
}

// Each cell's row, column and box.
const units: List<[Int; 3]> =
  List.filled_by(81, cell => [cell / 9, 9 + cell % 9, 18 + cell / 27 * 3 + cell % 9 / 3])

const members: List<List<Int>> =
  List.filled_by(27, unit => List.filled_by(81, cell => cell).filter(cell => units[cell].has(unit)))

pub fn Notes.deduce(edit self) {
  loop {
    before = @can
    for cell in 0..81 {
      if @candidates(cell) is [digit] {
        for unit in units[cell] { @remove(digit, unit, except: [cell]) }
      }
    }

    for cells in members {
      for digit in u8(1)..=9 {
        places = cells.filter(cell => @can[cell][digit])
        first = places.first() else continue
        if places.size == 1 { @place(first, digit) }
        for unit in units[first] {
          if places.all(cell => units[cell].has(unit)) { @remove(digit, unit, except: places) }
        }
      }
    }

    if @can == before { return }
  }
}

fn Notes.remove(edit self, digit: u8, unit: Int, except: [Int]) {
  for cell in members[unit] {
    if not except.has(cell) { @can[cell][digit] = false }
  }
}

// Returns each cell that has to be asked about on the way to the solution, with its candidates.
pub fn choices(clues: [u8], solution: [u8]) -> List<(Int, List<u8>)> {
  var notes = Notes.new(), asked = List<(Int, List<u8>)>()
  loop {
    undecided = List.filled_by(81, cell => cell).filter(cell => notes.candidates(cell).size > 1)
    cell = undecided.min_by(cell => (clues[cell] == 0, notes.candidates(cell).size, cell))
      else return asked
    asked.push((cell, notes.candidates(cell)))
    notes.place(cell, solution[cell])
    notes.deduce()
  }
}

// Counts a puzzle's solutions as far as 2, by trying each digit in a cell that has the fewest.
pub fn count_solutions(take grid: List<u8>) -> Int {
  var best = -1, fitting = List<u8>()
  for cell in 0..81 {
    if grid[cell] != 0 { continue }
    digits = digits_that_fit(grid, cell)
    if best < 0 or digits.size < fitting.size { (best, fitting) = (cell, digits) }
    if fitting.size <= 1 { break }
  }

  if best < 0 { return 1 }

  var count = 0
  for digit in fitting {
    grid[best] = digit
    count += count_solutions(grid)
    if count >= 2 { return 2 }
  }

  count
}

fn digits_that_fit(grid: [u8], cell: Int) -> List<u8> {
  var is_used = [false; 10]
  for unit in units[cell] {
    for peer in members[unit] { is_used[grid[peer]] = true }
  }

  all_digits.filter(digit => not is_used[digit])
}
