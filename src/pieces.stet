// Splits a line that has spare words. If it has a slip too, a dash or a broken word between
// whitespace is one gap.
import ./separators { parts_of }
import ./spacing
import ./spares { has_plus, is_plus }
import ./words { word_count, word_in }

part proofs/pieces

// Whether the piece has a hyphen or a comma, and holds neither a word nor "plus". Without one, it
// would be a single gap already.
pub spec fn is_broken(piece: [u8]) -> Bool {
  (piece.has('-') or piece.has(','))
    and every letters in parts_of(piece) { word_in(letters) >= word_count and not is_plus(letters) }
}

spec fn parts_in(piece: [u8]) -> List<List<u8>> {
  if is_broken(piece) { ["x".bytes] } else { parts_of(piece) }
}

// The line's parts, as if x had been typed for each broken piece.
pub spec fn parts_with_gaps(line: [u8]) -> List<List<u8>> {
  line.word_list().flat_map(piece => parts_in(piece))
}

// Whether the two lines have the same pieces, but that the second has x for this broken one.
pub spec fn has_x_for_broken_piece(line: [u8], with_x: [u8], at: Int) -> Bool {
  (typed, meant) = (line.word_list(), with_x.word_list())
  0 <= at < typed.size
    and is_broken(typed[at])
    and meant.size == typed.size
    and every i in 0..typed.size {
      meant[i] == if i == at { "x".bytes } else { typed[i] }
    }
}

// What's left of the piece that's being split, and the pieces after it.
pub type Parts { current: separators.Parts, later: ByteWordParts }

pub spec fn Parts.remaining(self) -> List<List<u8>> {
  @current.remaining() + @later.remaining().flat_map(piece => parts_in(piece))
}

// The whole line is split as one piece, so its hyphens and commas only separate.
pub fn split(line: [u8]) -> Parts {
  claim result.remaining() == parts_of(line)

  Parts { current: separators.split(line), later: line[..0].words() }
}

pub fn split_with_gaps(line: [u8]) -> Parts {
  claim result.remaining() == parts_with_gaps(line)

  Parts { current: separators.split(line[..0]), later: line.words() }
}

pub Parts is Iterator {
  inline fn next(edit self) -> [u8]? {
    claim match result {
      some(letters) => (old self).remaining() == [letters] + @remaining()
      none => (old self).remaining().is_empty()
    }

    loop {
      invariant @remaining() == (old self).remaining()
      decreases @later.remaining().size

      if @current.next() is some(letters) { return letters }
      piece = try @later.next()
      @current = separators.split(if is_one_gap(piece) { "x" } else { piece })
    }
  }
}

fn is_one_gap(piece: [u8]) -> Bool {
  claim result == is_broken(piece)

  separators.has_hyphen_or_comma(piece) and separators.split(piece).all(letters => {
    words.parse_word(letters) is none and not spares.is_marker(letters)
  })
}
