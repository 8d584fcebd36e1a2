// What's to be printed for a line and for a batch, with the terms that claims about it use.

// What to print for a line that's accepted. The notices are for standard error.
pub data Answer { text: Text, notices: List<Text> = [] }

// What to print for a batch: an answer or a blank line for each of its lines, and remarks on some.
pub data Answers { text: List<u8> = [], remarks: List<Remark> = [] }

// One of an answer's notices, or why a line was refused. `index` counts the batch's lines from 0,
// and `at` is where this one's answer or blank line is in the text.
pub data Remark { index: Int, at: Size, message: Text, is_refusal: Bool }

pub fn Answers.reusing(take room: List<u8>) -> Answers {
  room.clear()
  Answers { text: room }
}

// Whether these are the earlier answers and then one more line, with no remark on it.
pub spec fn Answers.has_added(self, earlier: Answers, line: [u8]) -> Bool {
  @text == earlier.text + line + ['\n'] and @remarks == earlier.remarks
}

// The same, but with these notices on the line, in order, and no refusal.
pub spec fn Answers.has_told(
  self,
  earlier: Answers,
  index: Int,
  line: [u8],
  notices: [Text],
) -> Bool {
  @text == earlier.text + line + ['\n']
    and earlier.remarks.is_prefix_of(@remarks)
    and @remarks.size == earlier.remarks.size + notices.size
    and every i in 0..notices.size {
      @remarks[earlier.remarks.size + i].is_notice(index, earlier.text.size, notices[i])
    }
}

pub spec fn Remark.is_notice(self, index: Int, at: Int, message: [u8]) -> Bool {
  @index == index and @at == at and @message == message and not @is_refusal
}

// Whether these are the earlier answers and then a blank line, with a refusal unless the line that
// it answers was blank too.
pub spec fn Answers.has_refused(self, earlier: Answers, index: Int, line: [u8]) -> Bool {
  @text == earlier.text + ['\n']
    and earlier.remarks.is_prefix_of(@remarks)
    and if line.trim().is_empty() {
      @remarks.size == earlier.remarks.size
    } else {
      @remarks.size == earlier.remarks.size + 1
        and @remarks[earlier.remarks.size].is_refusal
        and @remarks[earlier.remarks.size].index == index
        and @remarks[earlier.remarks.size].at == earlier.text.size
    }
}

// Adds the answer to one line. A line that's blank or refused gets a blank line, so that the output
// lines up with the input.
pub fn Answers.add<E: Shown>(
  edit self,
  index: Int,
  line: [u8],
  answer_for: fn([u8]) -> Answer fails E,
) {
  if not line.trim().is_empty() {
    at = @text.size
    answer = answer_for(line) catch e {
      @remarks.push(Remark { index, at, message: "{e}", is_refusal: true })
      Answer { text: "" }
    }

    for message in answer.notices {
      @remarks.push(Remark { index, at, message, is_refusal: false })
    }

    @text.extend(answer.text)
  }

  @text.push('\n')
}
