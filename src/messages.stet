// What the program says on standard error, apart from cli's complaints about the command line.
//
// Use `Messages.tell` for a notice or a refusal, after which the run goes on. It remembers if one
// was lost, so that the exit code can say so. Use `give_up` for why the run has failed. Its exit
// code already says that, so it doesn't matter if the message is lost.
import io
import system
import unix { Stderr }

const prefix = "sudospeak: "

pub type Teller { has_lost_any: Bool = false }

// Nothing is escaped, so the message mustn't quote the input.
pub fn Teller.tell(edit self, message: Str) {
  claim @are_all_written() == ((old self).are_all_written() and Stderr.write returned :done)
  claim Stderr.write.calls.size == 1

  if Stderr.write("{prefix}{message}\n") is not :done { @has_lost_any = true }
}

pub fn Teller.are_all_written(self) -> Bool { not @has_lost_any }

pub locked port Messages = Teller { tell, are_all_written }

default Messages = Teller {}

// Returns the exit code.
pub fn give_up(exit_code: u8, reason: Str) -> u8 {
  io.report(exit_code, system.unquoted_line("{prefix}{reason}"))
}
