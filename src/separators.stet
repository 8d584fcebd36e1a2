// Splits a line into words for `unpack`, at any run of whitespace, hyphens and commas.
import ./spacing

part proofs/separators

const separators = ascii_set_where(byte => byte.is_space() or byte is '-' | ',')

// Most runs of separators are a byte or two, and this table gets past them faster than `skip` does.
const is_separator = List.filled_by(256, byte => separators.has(u8(byte)))

// The text as if spaces had been typed for its hyphens and commas.
pub spec fn spaced(text: [u8]) -> [u8] {
  text.map(byte => if byte == '-' or byte == ',' { ' ' } else { byte })
}

// What's between the separators, whether or not it spells a word.
pub spec fn parts_of(text: [u8]) -> List<List<u8>> { spaced(text).word_list() }

// Whether that's the printed text, with a hyphen or a comma in the place of any of its spaces.
pub spec fn is_retyped(typed: [u8], printed: [u8]) -> Bool {
  typed.size == printed.size and every at in 0..typed.size {
    typed[at] == printed[at] or (printed[at] == ' ' and typed[at] is '-' | ',')
  }
}

pub proof fn retyping_keeps_parts(typed: [u8], printed: [u8]) {
  require is_retyped(typed, printed)
  claim parts_of(typed) == parts_of(printed)
}

// A text with no hyphen or comma is split at its whitespace, and nowhere else.
pub proof fn nothing_else_separates(text: [u8]) {
  require not text.has('-'), not text.has(',')
  claim parts_of(text) == text.word_list()
}

pub fn has_hyphen_or_comma(text: [u8]) -> Bool { text.has('-') or text.has(',') }

pub type Parts { rest: [u8] }

pub spec fn Parts.remaining(self) -> List<List<u8>> { parts_of(@rest) }

pub inline fn split(text: [u8]) -> Parts {
  claim result.remaining() == parts_of(text)

  Parts { rest: text }
}

pub Parts is Iterator {
  inline fn next(edit self) -> [u8]? {
    claim match result {
      some(letters) => (old self).remaining() == [letters] + @remaining()
      none => (old self).remaining().is_empty()
    }

    var start = 0
    while start < @rest.size and is_separator[@rest[start]] { start += 1 }
    proof spacing.spaces_are_skipped(spaced(@rest), start)
    if start == @rest.size { return none }

    end = start + @rest[start..].find_in_or_end(separators)
    proof first_part(@rest, start, end)
    letters = @rest[start..end]
    @rest = @rest[end..]
    letters
  }
}
