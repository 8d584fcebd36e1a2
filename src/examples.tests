// Puzzles and helpers that several modules' tests share.
import random
import ./checksum
import ./puzzle { Puzzle, cell_count }
import ./samples { Series }
import ./spares { SpareCount }
import ./words { Word, word_count }

// Singles alone solve this one.
pub const easy_clues =
  "53..7....6..195....98....6.8...6...34..8.3..17...2...6.6....28....419..5....8..79"

pub const easy_solution =
  "534678912672195348198342567859761423426853791713924856961537284287419635345286179"

pub const easy_words = "zabub lotof pubut lulak murab zopar zitim jatim bomuz"

// Arto Inkala published this in 2012 as the hardest Sudoku in the world.
pub const hard_clues =
  "8..........36......7..9.2...5...7.......457.....1...3...1....68..85...1..9....4.."

pub const hard_solution =
  "812753649943682175675491283154237896369845721287169534521974368438526917796318452"

pub const hard_words = "bolud kakoj lafuk tufub mitur mifoj jozut rumim sulor fabab kizol"
pub const hard_spares = "mobup pomar dolum falal"

// Marks the cells that pass a test.
pub fn cells_where(passes: fn(Int) -> Bool) -> [Bool; 81] {
  var marks = [false; 81]
  for cell in 0..81 { marks[cell] = passes(cell) }
  marks
}

pub fn easy() -> Puzzle { puzzle.parse("{easy_clues} {easy_solution}") }
pub fn hard() -> Puzzle { puzzle.parse("{hard_clues} {hard_solution}") }

// Real puzzles, and then their solutions with any number of clues.
pub fn mixed_puzzles(seed: u64) -> List<Puzzle> {
  var originals: List<Puzzle> = [easy(), hard()], rng = random.new(seed)
  for index in 0..10 {
    originals.push(Series { seed, is_symmetric: index % 2 == 0 }.at(index))
  }

  for count in 0..=cell_count {
    var is_clue = cells_where(cell => cell < count), clues = copy originals[count % 12].solution
    rng.shuffle(edit is_clue)
    for cell in 0..cell_count {
      if not is_clue[cell] { clues[cell] = 0 }
    }

    originals.push(Puzzle.new(clues, originals[count % 12].solution))
  }

  originals
}

// The words, and then their check word.
pub fn checked(take spoken: List<Word>) -> List<Word> {
  checksum.append(edit spoken)
  spoken
}

// Returns `size` words, which are random but for the check word that ends them, and then their
// spare words. They get past the checksum, as a coincidence would, and so reach the rest of the
// decoder.
pub fn random_words(size: Int, spare_count: SpareCount, edit rng: random.Rng) -> List<Word> {
  spoken = checked(List.filled_by(size - 1, _ => rng.below(word_count)))
  spoken + spares.of(spoken, spare_count)
}
