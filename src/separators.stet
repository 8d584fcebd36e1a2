// Splits a line into words for `unpack`, at any run of whitespace, hyphens and commas.
import ./spacing

const separators = ascii_set_where(byte => byte.is_space() or byte is '-' | ',')

// The text as if spaces had been typed for its hyphens and commas.
pub spec fn spaced(text: [u8]) -> [u8] {
  text.map(byte => if byte == '-' or byte == ',' { ' ' } else { byte })
}

// What's between the separators, whether or not it spells a word.
pub spec fn parts_of(text: [u8]) -> List<List<u8>> { spaced(text).word_list() }

pub type Parts { rest: [u8] }

pub spec fn Parts.remaining(self) -> List<List<u8>> { parts_of(@rest) }

pub inline fn split(text: [u8]) -> Parts {
  claim result.remaining() == parts_of(text)

  Parts { rest: text }
}

pub Parts is Iterator {
  inline fn next(edit self) -> [u8]? {
    claim match result {
      some(letters) => (old self).remaining() == [letters] + @remaining()
      none => (old self).remaining().is_empty()
    }

    @rest = @rest[@rest.skip(0, separators)..]
    if @rest.is_empty() { return none }

    letters = @rest[..@rest.find_in_or_end(separators)]
    @rest = @rest[letters.size..]
    letters
  }
}
