// A slow and obvious version of the deductions, which shares no code with the engine.

// `can[cell][digit]` says whether the cell can still take the digit.
pub data Notes { can: [[Bool; 10]; 81] }

pub fn Notes.new() -> Notes { Notes { can: [[true; 10]; 81] } }

pub fn Notes.candidates(self, cell: Int) -> List<u8> {
  digits: List<u8> = [1, 2, 3, 4, 5, 6, 7, 8, 9]
  digits.filter(digit => @can[cell][digit])
}

pub fn Notes.place(edit self, cell: Int, digit: u8) {
  for other in 1..=9 {
    if other != digit { @can[cell][other] = false }
  }
}

// Each cell's row, column and box.
const units: List<[Int; 3]> =
  List.filled_by(81, cell => [cell / 9, 9 + cell % 9, 18 + cell / 27 * 3 + cell % 9 / 3])

const members: List<List<Int>> =
  List.filled_by(27, unit => List.filled_by(81, cell => cell).filter(cell => units[cell].has(unit)))

pub fn Notes.deduce(edit self) {
  loop {
    before = @can
    for cell in 0..81 {
      if @candidates(cell) is [digit] {
        for unit in units[cell] { @remove(digit, unit, except: [cell]) }
      }
    }

    for cells in members {
      for digit in u8(1)..=9 {
        places = cells.filter(cell => @can[cell][digit])
        first = places.first() else continue
        if places.size == 1 { @place(first, digit) }
        for unit in units[first] {
          if places.all(cell => units[cell].has(unit)) { @remove(digit, unit, except: places) }
        }
      }
    }

    if @can == before { return }
  }
}

fn Notes.remove(edit self, digit: u8, unit: Int, except: [Int]) {
  for cell in members[unit] {
    if not except.has(cell) { @can[cell][digit] = false }
  }
}

// Returns each cell that has to be asked about on the way to the solution, with its candidates.
pub fn choices(clues: [u8], solution: [u8]) -> List<(Int, List<u8>)> {
  var notes = Notes.new(), asked = List<(Int, List<u8>)>()
  loop {
    undecided = List.filled_by(81, cell => cell).filter(cell => notes.candidates(cell).size > 1)
    cell = undecided.min_by(cell => (clues[cell] == 0, notes.candidates(cell).size, cell))
      else return asked
    asked.push((cell, notes.candidates(cell)))
    notes.place(cell, solution[cell])
    notes.deduce()
  }
}
