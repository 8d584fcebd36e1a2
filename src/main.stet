// The command line, and the exit codes.
import cli
import cores
import io
import system { Env, Log, Stdout }
import ./answers
import ./bulk/drafts { Stock }
import ./bulk/sampling
import ./bulk/sheets
import ./lines
import ./measure
import ./messages { Messages, give_up }
import ./output { Answer, Answers }
import ./samples { Series }
import ./spares

// Turns a Sudoku and its solution into words that you can read over the phone, and back again.
//
// `unpack` takes words that are separated by spaces, hyphens or commas, in any mix.
//
// `pack --spare N` adds "plus" and N spare words, and `unpack` uses them to mend misheard words.
// Each spare word mends one gap, and each two mend one wrong word. Anything that isn't a word is a
// gap, so type something such as x or - in the place of a word that you missed.
//
// On a line with "plus" and any slip, a piece between spaces that holds neither a word nor "plus"
// is one gap, wherever it stands. So -, ---, la-kol and x-x are one gap each.
type Command =
  // print the password for CLUES SOLUTION, or for each line of input
  | pack(grids: List<Text>, Packing)
  // print the puzzle for these words, or for each line of input, mended by any spare words.
  // Spaces, hyphens or commas separate the words. But on a line with "plus" and any slip,
  // a piece between spaces that holds neither a word nor "plus" is one gap
  | unpack(words: List<Text>, View)
  | sample(Sampling)   // make up puzzles, and print each as CLUES SOLUTION
  | measure(Sampling)  // pack and unpack samples, and report how long the passwords are

data Packing {
  spare: Spare?,  // add "plus" and N spare words, so that unpack can mend slips
}

type Spare = Int where 1 <= it <= spares.most

data View {
  grid: Bool,  // draw the clues and the solution side by side
}

type Count = Int where it >= 1

data Sampling {
  count: Count?,    // sample makes 1 puzzle and measure 5000, or else this many
  seed: u64?,       // make the same puzzles each time
  symmetric: Bool,  // place the clues so that they look the same after a half turn
}

Command is cli.Cli
Packing is cli.Cli { spare as "--spare N" }
View is cli.Cli
Sampling is cli.Cli { count as "-n --count" }

fn Sampling.series(self) -> Series {
  Series { seed: @seed else u64(Random.below(1 << 48)), is_symmetric: @symmetric }
}

// A puzzle or a password was refused.
const refused_input: u8 = 1

// cli gives this code too, for a wrong command line.
const unreadable_input: u8 = 2

// An answer, a notice or a refusal couldn't be written. The runtime uses this code too, when it
// stops a program that keeps losing its output.
const lost_output: u8 = 101

fn main() -> u8 {
  // Any other exit code means that all that was printed was written.
  claim after run() returned _ { result == lost_output or Stdout.flush returned :done }
  claim never uses Stdout except [run, Stdout.flush]
  claim never uses Console except [run]

  // And so was every notice and refusal. Only a run that has failed says anything else.
  claim after run() returned _ {
    result == lost_output or Messages.are_all_written returned true
  }

  claim never uses Messages.tell except [run]
  claim never uses Log except [Messages.tell, give_up, cli.report]
  claim before give_up(code, _) { code == unreadable_input or code == lost_output }

  exit_code = run()

  // The runtime would only notice this if the exit code were 0.
  match Stdout.flush() {
    :done => if Messages.are_all_written() { exit_code } else { lost_output }
    :failed(reason) => give_up(lost_output, "{io.Error { path: "standard output", reason }}")
  }
}

fn run() -> u8 {
  command = parse_command(Env.args().map(argument => "{argument}")) catch e { return cli.report(e) }
  match command {
    :pack(grids, packing) => convert(
      grids,
      line => Answer { text: answers.pack_one(line, packing.spare else 0) },
      (batch, take room) => answers.pack(batch, packing.spare else 0, room),
    )
    :unpack(words, view) => convert(
      words,
      line => answers.unpack_one(line, view.grid),
      (batch, take room) => answers.unpack(batch, view.grid, room),
    )
    :sample(options) => print_samples(options.series(), options.count else 1)
    :measure(options) => print_report(options.series(), options.count else 5000)
  }
}

// After unpack's first operand, an argument of nothing but hyphens is part of the password. cli
// would take it for an option, or for the end of them, unless it starts with a space.
fn parse_command(take arguments: List<Text>) -> Command fails cli.Error {
  if arguments.find_where(is_long_dash) is some(first) and unpack_has_operand(arguments[..first]) {
    for edit argument in arguments[first..] {
      if is_long_dash(argument) { argument.insert(0, " ") }
    }
  }

  cli.parse<Command>("sudospeak", arguments)
}

// A single hyphen is always an operand.
fn is_long_dash(argument: Str) -> Bool {
  argument.size > 1 and argument.count("-") == argument.size
}

fn unpack_has_operand(arguments: [Text]) -> Bool {
  command = cli.parse<Command>("sudospeak", arguments) catch _ { return false }
  command is :unpack(words, _) and not words.is_empty()
}

// A core makes up to this many samples at a time. Its lanes run dry at the end of each run, so
// shorter runs are slower.
const run_size = 8192

fn print_samples(series: Series, count: Count) -> u8 {
  size = min(count.ceil_div(cores.count()), run_size)
  _ = cores.fold_stream(
    Stock { start: 0, end: count },
    (edit stock) => if stock.size() == 0 { none } else { stock.deal(size) },
    :in_order,
    (),
    run => sampling.in_order(series, run.start, run.size()),
    (edit _, take run) => {
      var text = List<u8>()
      for part in run.chunks(answers.batch_size) {
        text.clear()
        for sheet in part { sheets.write(sheet, edit text) }
        Stdout.write(text)
      }
    },
  )

  0
}

fn print_report(series: Series, count: Count) -> u8 {
  for line in measure.run(series, count).lines() { Console.print(line) }
  0
}

// Converts the operands, or each line of standard input if there are none, and returns the exit
// code.
fn convert<E: Shown>(
  operands: [Text],
  answer_for: fn([u8]) -> Answer fails E,
  answers_for: concurrent fn([[u8]], take List<u8>) -> Answers,
) -> u8 {
  if not operands.is_empty() {
    answer = answer_for(operands.join(" ")) catch e {
      Messages.tell("{e}")
      return refused_input
    }

    for notice in answer.notices { Messages.tell(notice) }
    Console.print(answer.text)
    return 0
  }

  all_accepted = lines.convert(answers.batch_size, answers_for, (number, message) => {
    Messages.tell("line {number}: {message}")
  }) catch e {
    return give_up(unreadable_input, "{e}")
  }

  if all_accepted { 0 } else { refused_input }
}
