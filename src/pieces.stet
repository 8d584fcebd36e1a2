// Splits a line that has spare words and a slip. There, a dash or a broken word between whitespace
// is one gap.
import ./separators { parts_of }
import ./spares { is_plus }
import ./words { word_count, word_in }

// Whether the piece has a hyphen or a comma, and holds neither a word nor "plus". Without one, it
// would be a single gap already.
pub spec fn is_broken(piece: [u8]) -> Bool {
  (piece.has('-') or piece.has(','))
    and every letters in parts_of(piece) { word_in(letters) >= word_count and not is_plus(letters) }
}

spec fn parts_in(piece: [u8]) -> List<List<u8>> {
  if is_broken(piece) { ["x".bytes] } else { parts_of(piece) }
}

// The line's parts, as if x had been typed for each broken piece.
pub spec fn parts_with_gaps(line: [u8]) -> List<List<u8>> {
  line.word_list().flat_map(piece => parts_in(piece))
}
