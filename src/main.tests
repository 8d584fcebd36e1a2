// These tests run the real main on a simulated machine.
import random
import server/scenarios { CommandResult, run_command }
import ./examples {
  easy_clues, easy_solution, easy_words, hard_clues, hard_solution, hard_spares, hard_words,
}

const easy_line = "{easy_clues} {easy_solution}"
const hard_line = "{hard_clues} {hard_solution}"

const symmetric_line =
  "......2......317....87....46...7.4..245...697..3.6...55....71....245......6...... "
    + "367849251429531768158726934681975423245183697793264815534697182912458376876312549"

const symmetric_words = "tilud tirop safuf tujok bikof kirad masop sorib zilut"

const easy_drawing = """
  5 3 . | . 7 . | . . .     5 3 4 | 6 7 8 | 9 1 2
  6 . . | 1 9 5 | . . .     6 7 2 | 1 9 5 | 3 4 8
  . 9 8 | . . . | . 6 .     1 9 8 | 3 4 2 | 5 6 7
  ------+-------+------     ------+-------+------
  8 . . | . 6 . | . . 3     8 5 9 | 7 6 1 | 4 2 3
  4 . . | 8 . 3 | . . 1     4 2 6 | 8 5 3 | 7 9 1
  7 . . | . 2 . | . . 6     7 1 3 | 9 2 4 | 8 5 6
  ------+-------+------     ------+-------+------
  . 6 . | . . . | 2 8 .     9 6 1 | 5 3 7 | 2 8 4
  . . . | 4 1 9 | . . 5     2 8 7 | 4 1 9 | 6 3 5
  . . . | . 8 . | . 7 9     3 4 5 | 2 8 6 | 1 7 9
  """

const hard_drawing = """
  8 . . | . . . | . . .     8 1 2 | 7 5 3 | 6 4 9
  . . 3 | 6 . . | . . .     9 4 3 | 6 8 2 | 1 7 5
  . 7 . | . 9 . | 2 . .     6 7 5 | 4 9 1 | 2 8 3
  ------+-------+------     ------+-------+------
  . 5 . | . . 7 | . . .     1 5 4 | 2 3 7 | 8 9 6
  . . . | . 4 5 | 7 . .     3 6 9 | 8 4 5 | 7 2 1
  . . . | 1 . . | . 3 .     2 8 7 | 1 6 9 | 5 3 4
  ------+-------+------     ------+-------+------
  . . 1 | . . . | . 6 8     5 2 1 | 9 7 4 | 3 6 8
  . . 8 | 5 . . | . 1 .     4 3 8 | 5 2 6 | 9 1 7
  . 9 . | . . . | 4 . .     7 9 6 | 3 1 8 | 4 5 2
  """

// Each line is CLUES SOLUTION PASSWORD plus SPARES. There are just enough for the bulk version.
const pinned_spares: [u8] = embed "golden/spare_words.txt"

// There are just enough for the bulk version.
const pinned_samples: [u8] = embed "golden/samples.txt"

const too_many_slips = "too many words are misheard to mend"

fn with_tool(scene: fn()) { scenarios.run(main, autostart: false, scene) }

fn messages(texts: [Str]) -> Text { texts.map(text => "sudospeak: {text}\n").join("") }

// What's said when each of the first `count` lines is refused for the same reason.
fn refusals(count: Int, reason: Str) -> Text {
  List.filled_by(count, at => messages(["line {at + 1}: {reason}"])).join("")
}

// Packing and unpacking

test "one puzzle or password is taken from the command line" with scenarios {
  with_tool(() => {
    expect run_command("pack {hard_line}") == CommandResult { stdout: "{hard_words}\n" }
    expect run_command("unpack {hard_words}") == CommandResult { stdout: "{hard_line}\n" }
  })
}

test "a blank may be typed as 0" with scenarios {
  with_tool(() => {
    expect run_command("pack {easy_line.replace(".", "0")}")
      == CommandResult { stdout: "{easy_words}\n" }
  })
}

test "unpack can draw the grids" with scenarios {
  with_tool(() => {
    expect run_command("unpack --grid {easy_words}")
      == CommandResult { stdout: "{easy_drawing}\n\n" }
  })
}

test "puzzles with few clues or many get their pinned words, and come back" with scenarios {
  var puzzles = "", with_spares = "", passwords = ""
  for row in pinned_spares.utf8_lossy().lines() {
    spoken = row[sheets.line_size + 1..]
    puzzles.add("{row[..sheets.line_size]}\n")
    with_spares.add("{spoken}\n")
    passwords.add("{spoken.cut_text(" plus").0}\n")
  }

  with_tool(() => {
    expect run_command("pack --spare 3", input: puzzles) == CommandResult { stdout: with_spares }
    expect run_command("unpack", input: passwords) == CommandResult { stdout: puzzles }
  })
}

test "a wrong solution is refused, and the lines after it are packed" with scenarios {
  with_tool(() => {
    expect run_command("pack", input: "{hard_clues} {easy_solution}\n{easy_line}\n")
      == CommandResult {
        exit_code: 1,
        stdout: "\n{easy_words}\n",
        stderr: messages(["line 1: the solution contradicts the clue at row 1 column 1"]),
      }
  })
}

test "each way of mistyping a puzzle has its own refusal" with scenarios {
  // Each row is the one above it, moved along by one.
  shifted = List.filled_by(81, cell => "{(cell / 9 + cell) % 9 + 1}").join("")
  input = """
    \u{feff}{easy_clues}\t{easy_solution}\r
    {" "}\r
    {easy_clues}
    {easy_clues}. {easy_solution}
    x{easy_clues[1..]} {easy_solution}
    {easy_clues} {easy_clues}
    {".".repeat(81)} {shifted}
    {hard_line}
    """
  with_tool(() => {
    expect run_command("pack", input: input) == CommandResult {
      exit_code: 1,
      stdout: "{easy_words}\n{"\n".repeat(6)}{hard_words}\n",
      stderr: messages([
        "line 3: expected the clues and the solution, with a space between them",
        "line 4: a grid has 81 cells, but this one has 82",
        "line 5: a cell has to be a digit, or a dot for a blank",
        "line 6: the solution has a blank at row 1 column 3",
        "line 7: the solution has the same digit at row 1 column 2 and row 2 column 1",
      ]),
    }
  })
}

test "pack needs whitespace between its grids" with scenarios {
  with_tool(() => {
    packed = run_command("pack", input: "{hard_line.replace(" ", each(",", "-"))}\n{hard_line}\n")
    expect packed.exit_code == 1 and packed.stdout == "\n{hard_words}\n"
    expect packed.stderr.starts_with("sudospeak: line 1: ")
  })
}

test "a misheard password is refused" with scenarios {
  with_tool(() => {
    expect run_command("unpack {easy_words.replace("murab", "nurab")}") == CommandResult {
      exit_code: 1,
      stderr: messages(["word 5 isn't one that a password can have"]),
    }

    expect run_command("unpack {easy_words.replace("murab", "murap")}") == CommandResult {
      exit_code: 1,
      stderr: messages(["the checksum is wrong, so a word is misheard, missing or out of order"]),
    }
  })
}

// Lines of input

test "each line of input gets a line of output" with scenarios {
  with_tool(() => {
    expect run_command("pack", input: "{easy_line}\r\n \n{hard_line}")
      == CommandResult { stdout: "{easy_words}\n\n{hard_words}\n" }
    expect run_command("unpack", input: "{easy_words.upper_ascii()}\n{hard_words}\n")
      == CommandResult { stdout: "{easy_line}\n{hard_line}\n" }
    expect run_command("unpack", input: "") == CommandResult {}
  })
}

test "lines keep their order and their numbers from one batch to the next" with scenarios {
  gap = "\n".repeat(each(510, 511, 512, 1500))
  with_tool(() => {
    expect run_command("unpack", input: "{hard_words}\n{gap}x\n{easy_words}") == CommandResult {
      exit_code: 1,
      stdout: "{hard_line}\n{gap}\n{easy_line}\n",
      stderr: messages(["line {gap.size + 2}: word 1 isn't one that a password can have"]),
    }
  })
}

test "a byte-order mark is dropped, but only at the start of the input" with scenarios {
  with_tool(() => {
    expect run_command("unpack", input: "\u{feff}{easy_words}\n\u{feff}{easy_words}\n")
      == CommandResult {
        exit_code: 1,
        stdout: "{easy_line}\n\n",
        stderr: messages(["line 2: word 1 isn't one that a password can have"]),
      }

    expect run_command("unpack", input: "\u{feff}\n") == CommandResult { stdout: "\n" }
  })
}

test "among drawings, a line that's blank or refused gets one blank line" with scenarios {
  input = """
    \u{feff}{easy_words}\r

    {hard_words.replace("kizol", "babab babab babab dabab kusip")}
    {hard_words.replace("rumim", "-")} plus mobup
    """
  with_tool(() => {
    expect run_command("unpack --grid", input: input) == CommandResult {
      exit_code: 1,
      stdout: "{easy_drawing}\n\n\n\n{hard_drawing}\n\n",
      stderr: messages([
        "line 3: these words don't spell a puzzle, so some are misheard",
        "line 4: word 8 is mended to rumim",
      ]),
    }
  })
}

// Separators

test "hyphens and commas separate the words of operands" with scenarios {
  with_tool(() => {
    expect run_command("unpack {hard_words.replace(" ", each("-", ",", " - ", " , "))}")
      == CommandResult { stdout: "{hard_line}\n" }

    expect run_command("unpack --grid {hard_words.upper_ascii().replace(" ", ", ")}")
      == CommandResult { stdout: run_command("unpack --grid {hard_words}").stdout }

    expect run_command(
      "unpack bolud-kakoj-lafuk-tufub-midur-mifoj-jozut-rumim-sulor-fabab-kizol-plus-mobup-pomar"
    ) == CommandResult { stdout: "{hard_line}\n", stderr: messages(["word 5 is mended to mitur"]) }
  })
}

test "separators can be mixed and repeated, and those at a line's ends are ignored" with scenarios {
  input = """
    bolud kakoj lafuk - tufub mitur mifoj - jozut rumim sulor - fabab kizol
    tilud,tirop,safuf,tujok,bikof,kirad,masop,sorib,zilut,
    {hard_words}
    - tilud-tirop-safuf, tujok--bikof ,, kirad -masop,-sorib zilut
    """
  with_tool(() => {
    expect run_command("unpack", input: input)
      == CommandResult { stdout: "{hard_line}\n{symmetric_line}\n".repeat(2) }
  })
}

test "hyphens and commas separate plus and the spare words too" with scenarios {
  input = """
    bolud-kakoj-lafuk tufub-mitur-mifoj jozut-rumim-sulor fabab-kizol plus mobup-pomar
    tilud, tirop, safuf, tujok, bikof, kirad, masop, sorib, zilut, plus, lofum, tirof, damum
    bolud,kakoj,lafuk,tufub,mitur,mifoj,jozut,rumim,sulor,fabab,kizol,plus,mobup,pomar,dolum,falal
    """
  with_tool(() => {
    expect run_command("unpack", input: input) == CommandResult {
      stdout: "{hard_line}\n{symmetric_line}\n{hard_line}\n",
      stderr: messages(["line 2: spare word 2 is mended to tiroj"]),
    }
  })
}

test "slips, other punctuation and separators alone are refused" with scenarios {
  input = """
    bolud-kakoj-lafuk-tufub-midur-mifoj-jozut-rumim-sulor-fabab-kizol
    bolud, kakoj, lafuk, tufub, mitur, mifoj, jozut, rumim, sulor, fabab, kizel
    bolud.kakoj.lafuk.tufub.mitur.mifoj.jozut.rumim.sulor.fabab.kizol
    -,-
    bolud-kakoj-lafuk-tufub-midur-mifoj-jozut-rumim-sulor-fabab-kizol-plus-mobup
    tilud-tirop-safuf-tujok-bikof-kirad-masop-sorib-zilut
    """
  with_tool(() => {
    expect run_command("unpack", input: input) == CommandResult {
      exit_code: 1,
      stdout: "{"\n".repeat(5)}{symmetric_line}\n",
      stderr: messages([
        "line 1: the checksum is wrong, so a word is misheard, missing or out of order",
        "line 2: word 11 isn't one that a password can have",
        "line 3: word 1 isn't one that a password can have",
        "line 4: there are no words",
        "line 5: too many words are misheard to mend",
      ]),
    }

    expect run_command("unpack {each("-", ",", ", - ,-")}")
      == CommandResult { exit_code: 1, stderr: messages(["there are no words"]) }
  })
}

// Spare words

test "pack adds spare words to an operand's password, and to each line's" with scenarios {
  wrong_line = "{hard_clues} 18{hard_solution[2..]}"
  with_tool(() => {
    expect run_command("pack --spare 4 {hard_line}")
      == CommandResult { stdout: "{hard_words} plus mobup pomar dolum falal\n" }

    expect run_command("pack --spare 2", input: "{hard_line}\n{wrong_line}\n{symmetric_line}\n")
      == CommandResult {
        exit_code: 1,
        stdout: "{hard_words} plus mobup pomar\n\n{symmetric_words} plus lofum tiroj\n",
        stderr: messages(["line 2: the solution contradicts the clue at row 1 column 1"]),
      }
  })
}

test "a wrong word on the command line is mended" with scenarios {
  with_tool(() => {
    expect run_command("unpack {hard_words.replace("mitur", "midur")} plus mobup pomar")
      == CommandResult { stdout: "{hard_line}\n", stderr: messages(["word 5 is mended to mitur"]) }
  })
}

test "two words that changed places are mended, in any case, and drawn" with scenarios {
  heard = "{hard_words.replace("kakoj lafuk", "lafuk kakoj")} plus {hard_spares}".upper_ascii()
  with_tool(() => {
    expect run_command("unpack --grid {heard}") == CommandResult {
      stdout: run_command("unpack --grid {hard_words}").stdout,
      stderr: messages(["word 2 is mended to kakoj", "word 3 is mended to lafuk"]),
    }
  })
}

test "lines with and without spare words are mixed, and mended ones are accepted" with scenarios {
  input = """
    {hard_words} plus {hard_spares}
    bolud kakoj lafuk tufub mitur mifoj jozut rumim sulor fabab kizel plus mobup
    ? ? lafuk tufub mitur mifoj zuzuz rumim sulor fabab kizol plus mobup pomar dolum ?
    {symmetric_words}
    tilut tirop safuf tujok bikof kirad masop sorib zilut plus lofum ? damum
    bolud kakoj lafuk tufub mitur mifoj jozut rumim sulur fabab kizol plus mopup pomar dolum falal
    """
  with_tool(() => {
    expect run_command("unpack", input: input) == CommandResult {
      stdout: "{hard_line}\n".repeat(3) + "{symmetric_line}\n".repeat(2) + "{hard_line}\n",
      stderr: messages([
        "line 2: word 11 is mended to kizol",
        "line 3: word 1 is mended to bolud",
        "line 3: word 2 is mended to kakoj",
        "line 3: word 7 is mended to jozut",
        "line 3: spare word 4 is mended to falal",
        "line 5: word 1 is mended to tilud",
        "line 5: spare word 2 is mended to tiroj",
        "line 6: word 9 is mended to sulor",
        "line 6: spare word 1 is mended to mobup",
      ]),
    }
  })
}

test "a line with too many slips is refused, and a later one is mended" with scenarios {
  input = """
    bolud kakoj lafuk tufub midur mifoj jozut rumim sulor fabab kizol plus mobup
    bolud kakoj lafuk tufub midur mifoj jozut rumim sulur fabab kizol plus mobup pomar
    bolud kakoj lafuk tufub midur mifoj jozut rumim ? fabab kizol plus mobup pomar
    {hard_words} plus mopup bomar
    polud kakoj lafuk tufub midur mifoj jozut rumim sulur fabab kizol plus {hard_spares}
    tijal pajoj luzob bolup sujok bakur bozop zidaf musul zadab dodab babab plus sakim pujam
    bolud kakoj lafuk tufub mitur jozut rumim sulor fabab kizol plus {hard_spares}
    bolud kakoj lafuk tufub midur mifoj jozut rumim sulur fabab kizol plus {hard_spares}
    """
  with_tool(() => {
    expect run_command("unpack", input: input) == CommandResult {
      exit_code: 1,
      stdout: "{"\n".repeat(7)}{hard_line}\n",
      stderr: refusals(7, too_many_slips)
        + messages(["line 8: word 5 is mended to mitur", "line 8: word 9 is mended to sulor"]),
    }
  })
}

test "a misplaced plus is refused, and so is a gap with no spare words" with scenarios {
  input = """
    {hard_words} plus
    {hard_words} plus {hard_spares} babab
    {hard_words} plus plus mobup pomar
    plus {hard_spares}
    {hard_words.replace("mitur", "?")}
    {hard_words}
    """
  reason = "expected a password, then \"plus\" once, then one to four spare words"
  with_tool(() => {
    expect run_command("unpack", input: input) == CommandResult {
      exit_code: 1,
      stdout: "{"\n".repeat(5)}{hard_line}\n",
      stderr: refusals(4, reason) + messages(["line 5: word 5 isn't one that a password can have"]),
    }
  })
}

// Dashes as gaps

test "a piece with no word in it is one gap, wherever it stands" with scenarios {
  input = """
    --- kakoj lafuk tufub mitur mifoj jozut rumim sulor fabab kizol plus mobup
    bolud kakoj lafuk tufub mitur mifoj jozut rumim sulor fabab , plus mobup
    {hard_words} plus -
    bolud - - tufub midur mifoj jozut rumim sulor fabab kizol plus {hard_spares}
    bolud, -, lafuk, tufub, mi-, mifoj, jozut, rumim, sulor, fabab, kizol, plus, mobup, pomar
    bolud-kakoj-lafuk ?-? mitur-mifoj-jozut rumim-sulor-fabab-kizol plus-mobup
    """
  with_tool(() => {
    expect run_command("unpack", input: input) == CommandResult {
      stdout: "{hard_line}\n".repeat(6),
      stderr: messages([
        "line 1: word 1 is mended to bolud",
        "line 2: word 11 is mended to kizol",
        "line 3: spare word 1 is mended to mobup",
        "line 4: word 2 is mended to kakoj",
        "line 4: word 3 is mended to lafuk",
        "line 4: word 5 is mended to mitur",
        "line 5: word 2 is mended to kakoj",
        "line 5: word 5 is mended to mitur",
        "line 6: word 4 is mended to tufub",
      ]),
    }

    expect run_command("unpack {hard_words.replace("kakoj", "-")} plus mobup")
      == CommandResult { stdout: "{hard_line}\n", stderr: messages(["word 2 is mended to kakoj"]) }
  })
}

test "a dash or a broken word is mended as a gap, and doesn't give another puzzle" with scenarios {
  input = """
    judob kikis latuf lasaf zolud x x zapuf rutik x plus - bodik dusok dapal
    faloz sifit porir kimat la-kol rulal luros pofim patud kabab disuj plus bijuk baros
    """
  with_tool(() => {
    mended = run_command("unpack", input: input)
    expect mended.stdout.lines() == [
      "65.3..47......7..6.....5...1.......99........3..84.2...8..5..92..2...1.3....1.5.. "
        + "659321478214987356837465921148572639925136847376849215481653792562794183793218564",
      ".3.7....18...49..7......5.....6.......3.2..5...9....2.15.....3....1.2.....497...2 "
        + "436758291815249367297316584521693478783421956649587123152864739978132645364975812",
    ]

    expect mended.exit_code == 0
      and mended.stderr.ends_with(messages(["line 2: word 5 is mended to lakol"]))
  })
}

test "a dash costs what any gap does, and without plus it's a dropped word" with scenarios {
  input = """
    tabar rasid jijas pakif sazit lajif - pupuf mopub jisub x plus bimul
    bolud - lafuk tufub midur mifoj jozut rumim sulor fabab kizol plus mobup pomar
    bolud kakoj lafuk - tufub midur mifoj - jozut rumim sulor - fabab kizol plus mobup pomar
    bolud x-x tufub mitur mifoj jozut rumim sulor fabab kizol plus mobup pomar
    bolud--lafuk tufub mitur mifoj jozut rumim sulor fabab kizol plus mobup pomar
    bolud - lafuk tufub mitur mifoj jozut rumim sulor fabab kizol
    {hard_words}
    """
  with_tool(() => {
    expect run_command("unpack", input: input) == CommandResult {
      exit_code: 1,
      stdout: "{"\n".repeat(6)}{hard_line}\n",
      stderr: refusals(5, too_many_slips) + messages([
        "line 6: the checksum is wrong, so a word is misheard, missing or out of order",
      ]),
    }
  })
}

test "dashes only separate on a line with no slip, or beside a word" with scenarios {
  input = """
    bolud kakoj lafuk - tufub mitur mifoj - jozut rumim sulor - fabab kizol - plus mobup pomar
    - {hard_words} plus {hard_spares} -
    bolud-x-lafuk-tufub-mitur-mifoj-jozut-rumim-sulor-fabab-kizol-plus-mobup
    bolud,x,x,tufub,mitur,mifoj,jozut,rumim,sulor,fabab,kizol,plus,mobup,pomar
    """
  with_tool(() => {
    expect run_command("unpack", input: input) == CommandResult {
      stdout: "{hard_line}\n".repeat(4),
      stderr: messages([
        "line 3: word 2 is mended to kakoj",
        "line 4: word 2 is mended to kakoj",
        "line 4: word 3 is mended to lafuk",
      ]),
    }
  })
}

// Samples

test "without options, sample makes one new puzzle" with scenarios {
  with_tool(() => {
    first = run_command("sample").stdout
    expect first.lines().size == 1 and first != run_command("sample").stdout
  })
}

test "a seed makes its pinned puzzles, singly and in bulk" with scenarios {
  with_tool(() => {
    expect run_command("sample -n 2 --seed 11 --symmetric") == CommandResult {
      stdout: ".1....8.....9.8..6.96.45..3.2..1.6.4....7....1.7.6..8.4..38.25.9..2.4.....5....6. "
        + "314627895752938146896145723523819674689472531147563982471386259968254317235791468\n"
        + "25......7.....431.1.7.2.......15.674.........376.48.......8.7.6.692.....7......29 "
        + "253891467698574312147326598982153674415762983376948251521489736869237145734615829\n",
    }

    expect run_command("sample --count 32 --seed 3")
      == CommandResult { stdout: pinned_samples.utf8_lossy() }
  })
}

test "samples go through pack and unpack unchanged" with scenarios {
  with_tool(() => {
    lines = run_command("sample -n 3 --seed 5 --symmetric").stdout
    series = Series { seed: 5, is_symmetric: true }
    expect lines == [0, 1, 2].map(index => "{series.at(index).line()}\n").join("")

    packed = run_command("pack", input: lines).stdout
    expect run_command("unpack", input: packed) == CommandResult { stdout: lines }
  })
}

// The command line

test "the help explains spare words, separators and when a dash is a gap" with scenarios {
  with_tool(() => {
    help = run_command(each("--help", "unpack --help")).stdout
    for phrase in ["spare words", "hyphens or commas", "is one gap"] {
      expect help.contains(phrase)
    }

    expect run_command("pack --help").stdout.contains("spare words")
  })
}

test "a wrong command line exits with 2" with scenarios {
  with_tool(() => {
    refused = run_command(
      each("", "solve", "pack --fast", "sample -n 0", "sample --seed -1", "measure -n 0")
    )
    expect refused.exit_code == 2 and refused.stdout == ""
  })
}

test "any other number of spare words is a wrong command line" with scenarios {
  with_tool(() => {
    refused = run_command("pack --spare {each("0", "5", "-1", "two", "")} {hard_line}")
    expect refused.exit_code == 2 and refused.stdout == ""
  })
}

test "an operand that starts with a hyphen is an option, unless it follows --" with scenarios {
  with_tool(() => {
    operands = each("-{hard_words}", "{hard_words} -,-", "--- {hard_words}")
    refused = run_command("unpack {operands}")
    expect refused.exit_code == 2 and refused.stdout == ""
    expect run_command("unpack -- {operands}") == CommandResult { stdout: "{hard_line}\n" }
  })
}

test "-- ends the options before unpack's first operand, and anywhere in pack" with scenarios {
  with_tool(() => {
    expect run_command("unpack -- {hard_words} --grid") == CommandResult {
      exit_code: 1,
      stderr: messages(["word 12 isn't one that a password can have"]),
    }

    expect run_command("pack {hard_clues} -- {hard_solution}")
      == CommandResult { stdout: "{hard_words}\n" }

    expect run_command("pack {hard_clues} --- {hard_solution}").exit_code == 2
  })
}

test "after an operand, hyphens alone are part of the password" with scenarios {
  with_tool(() => {
    expect run_command("unpack {hard_words.replace("kakoj", each("--", "---"))} plus mobup")
      == CommandResult { stdout: "{hard_line}\n", stderr: messages(["word 2 is mended to kakoj"]) }

    expect run_command("unpack {hard_words.replace("mitur", "---")} plus mobup")
      == CommandResult { stdout: "{hard_line}\n", stderr: messages(["word 5 is mended to mitur"]) }

    expect run_command("unpack {hard_words} ---") == CommandResult { stdout: "{hard_line}\n" }
  })
}

test "an option after -- between groups of words is an option" with scenarios {
  with_tool(() => {
    expect run_command("unpack {hard_words.replace("lafuk", "lafuk --")} plus mobup --grid")
      == CommandResult { stdout: run_command("unpack --grid {hard_words}").stdout }
  })
}

test "operands are answered as the same words are on standard input" (seed: u64) with scenarios {
  var rng = random.new(seed), typed = List<Text>()
  others = ["-", "--", "--", "---", "-----", ",", "x", "la-kol"]
  for at, word in "{hard_words} plus {hard_spares}".words().list().first_items(11 + rng.below(6)) {
    if at > 0 and rng.below(20) == 0 { typed.push(others[rng.below(others.size)]) }
    typed.push(if at > 0 and rng.below(8) == 0 { others[rng.below(others.size)] } else { word })
  }

  (line, option) = (typed.join(" "), if rng.below(2) == 0 { "--grid" } else { "" })
  typed.insert(rng.below(typed.size + 1), option)
  with_tool(() => {
    piped = run_command("unpack {option}", input: line)
    expect run_command("unpack {typed.join(" ")}") == CommandResult {
      exit_code: piped.exit_code,
      stdout: if piped.exit_code == 0 { piped.stdout } else { "" },
      stderr: piped.stderr.replace("line 1: ", ""),
    }
  })
}
