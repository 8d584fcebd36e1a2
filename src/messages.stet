// Writes notices and refusals to standard error, and remembers whether any was lost.
import unix { Stderr }

pub type Teller { has_lost_any: Bool = false }

// Nothing is escaped, so the message mustn't quote the input.
pub fn Teller.tell(edit self, message: Str) {
  claim @are_all_written() == ((old self).are_all_written() and Stderr.write returned :done)
  claim Stderr.write.calls.size == 1

  if Stderr.write("sudospeak: {message}\n") is not :done { @has_lost_any = true }
}

pub fn Teller.are_all_written(self) -> Bool { not @has_lost_any }

pub locked port Messages = Teller { tell, are_all_written }

default Messages = Teller {}
