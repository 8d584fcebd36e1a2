// The words of ../words.stet and the check word of ../checksum.stet, without a list in between.
import ../checksum { multiplier }
import ../number { Number }
import ../words { Word, pattern, word_count }

// The number is divided by four words at a time, which is as many as fit in a machine word.
const group_size = 4
const group_base = word_count * word_count * word_count * word_count

// Any Number has fewer words than this, even with its check word.
const most_words = 28

// A word's five letters, and the space after them.
const word_size = 6

// Adds the password for this number, and returns how many words it has.
pub fn write(whole: Number, edit text: List<u8>) -> Int {
  var spoken = [u32(0); most_words], count = 0, left = copy whole
  while not left.is_zero() {
    group = u64(left.pop(group_base))
    (low, high) = (u32(group % (word_count * word_count)), u32(group / (word_count * word_count)))
    (spoken[count], spoken[count + 1]) = (low % word_count, low / word_count)
    (spoken[count + 2], spoken[count + 3]) = (high % word_count, high / word_count)
    count += group_size
  }

  while count > 0 and spoken[count - 1] == 0 { count -= 1 }

  // Each word is stored as eight bytes, and the next one overwrites the last two.
  var letters = [u8(0); word_size * most_words + 2], value = weights[count + 1]
  for at, word in spoken[..count] {
    letters.store_le64(word_size * at, spelling_of(word))
    value += Int(word) * weights[count - at]
  }

  letters.store_le64(word_size * count, spelling_of(u32((-value).floor_mod(word_count))))
  text.extend(letters[..word_size * (count + 1) - 1])
  count + 1
}

// The weight in the checksum of a word that has this many after it.
const weights = powers_of_multiplier()

fn powers_of_multiplier() -> [Word; most_words + 1] {
  var powers: [Word; most_words + 1] = [1; most_words + 1]
  for n in 1..=most_words { powers[n] = powers[n - 1] * multiplier % word_count }
  powers
}

// A word's first three letters and its last two come from separate tables, to keep them small.
const head_count = 12 * 4 * 12
const heads = List.filled_by(head_count, head => spelled(head, 0, 3))
const tails = List.filled_by(4 * 12, tail => spelled(tail, 3, 5) | (u64(' ') << 40))

inline fn spelling_of(word: u32) -> u64 { heads[word % head_count] | tails[word / head_count] }

// Returns the letters from one position of a word up to another, each in its own byte.
fn spelled(part: Int, from: Int, to: Int) -> u64 {
  var bytes = u64(0), left = part
  for at in from..to {
    bytes |= u64(pattern[at][left % pattern[at].size]) << (8 * at)
    left /= pattern[at].size
  }

  bytes
}
