// What `pack` and `unpack` print, for one line and for a batch of them.
//
// A batch goes through the modules in bulk/, which only say yes. Any line that they don't take is
// converted by itself, so the plain version gives every refusal and its reason.
import ./bulk/lanes { lane_count }
import ./bulk/passwords
import ./bulk/sheets
import ./lines { Answers }
import ./password
import ./puzzle

pub const batch_size = lane_count

// A batch takes about as long however few of its lanes are in use, so fewer lines than this are
// quicker one at a time.
const smallest_batch = 12

pub fn pack_one(line: [u8]) -> Text { password.pack(puzzle.parse(line)) }

pub fn unpack_one(line: [u8], is_drawn: Bool) -> Text {
  found = password.unpack(line)
  if is_drawn { found.drawing() } else { found.line() }
}

fn pack_singly(batch: [[u8]]) -> Answers { lines.answer_each(batch, line => pack_one(line)) }

// No password is given out until it has been unpacked again. The text reuses the memory of `room`.
pub fn pack(batch: [[u8]], take room: List<u8> = []) -> Answers {
  require batch.size <= batch_size
  tested claim same as pack_singly

  if batch.size < smallest_batch { return pack_singly(batch) }

  var originals = List.filled(batch.size, sheets.blank), answers = Answers.reusing(room)
  for index, line in batch {
    if not sheets.read(line, edit originals[index]) { originals[index] = sheets.blank }
  }

  spelled = passwords.spell(originals)
  spoken = spelled.list()
  confirmed = passwords.giving_back(spoken, originals)
  answers.text.reserve_exact(spelled.text.size + batch.size)
  for index, line in batch {
    if lanes.has(confirmed, index) {
      answers.text.extend(spoken[index])
      answers.text.push('\n')
    } else {
      answers.add(index, line, text => pack_one(text))
    }
  }

  answers
}

fn unpack_singly(batch: [[u8]], is_drawn: Bool) -> Answers {
  lines.answer_each(batch, line => unpack_one(line, is_drawn))
}

pub fn unpack(batch: [[u8]], is_drawn: Bool, take room: List<u8> = []) -> Answers {
  require batch.size <= batch_size
  tested claim same as unpack_singly

  if batch.size < smallest_batch { return unpack_singly(batch, is_drawn) }

  var found = List.filled(batch.size, sheets.blank), answers = Answers.reusing(room)
  unpacked = passwords.unpack(batch, edit found)
  answers.text.reserve_exact(batch.size * (sheets.line_size + 1))
  for index, sheet in found {
    if not lanes.has(unpacked, index) {
      answers.add(index, batch[index], line => unpack_one(line, is_drawn))
    } else if is_drawn {
      drawn = sheets.puzzle_of(sheet) catch _ {
        panic("a sheet that breaks the rules was accepted")
      }

      answers.text.extend(drawn.drawing())
      answers.text.push('\n')
    } else {
      sheets.write(sheet, edit answers.text)
    }
  }

  answers
}
