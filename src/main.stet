// Reads the command line, and prints or saves what it asks for.
import cli
import io
import ./answers
import ./grade { Grade }
import ./key
import ./lineup { Decoys }
import ./marks { Mark }
import ./mistakes
import ./paging { PageNumber }
import ./quiz { Count, Quiz }
import ./report
import ./sheet

// Makes mental rotation questions. The same options always give the same questions.
// key, mark and mistakes need the sheet's --seed, and the same --questions, --grade and
// --mirrors-only. mark and mistakes need --answers too, and give nothing away about a blank but its
// grade.
data Options {
  command: Command,
  seed: u64?,            // which questions to make; a sheet without one gets a new seed
  questions: Count = 5,  // how many; five fill a page of A4 or Letter
  grade: Grade?,         // one grade for them all, instead of rising from easy to hard
  mirrors_only: Bool,    // make every wrong choice a mirror image, and none a moved arm
  // for mark and mistakes: A to D in either case for each question in order, or - for a blank;
  // spaces and commas are ignored
  answers: cli.AnyText?,
  // draw only the Pth five rows of a sheet, key or mistakes, to fit A4 or Letter; a sheet needs
  // --seed after page 1
  page: PageNumber?,
  out: cli.File?,  // where to save it, instead of printing it
}
  where command == :sheet or seed is not none, "give the --seed that's at the foot of the sheet",
    seed is not none or (page else 1) == 1,
    "a --page above 1 needs the --seed that's at the foot of page 1",
    command != :mark or page is none, "mark doesn't take --page",
    command is :mark | :mistakes or answers is none, "sheet and key don't take --answers",
    command is :sheet | :key or answers is not none, "give your --answers, such as CB-DB"

type Command =
  | sheet     // draw the questions, as SVG
  | key       // draw each shape turning to meet its answer, as SVG
  | mark      // mark your --answers and add up the score, as text
  | mistakes  // draw how each wrong answer differs from the first shape, as SVG

Options is cli.Cli {
  command as "COMMAND",
  seed as "-s --seed",
  questions as "-n --questions",
  grade as "-g --grade",
  mirrors_only as "--mirrors-only",
  answers as "--answers LETTERS",
  page as "--page P",
  out as "-o --out"
}

// A new seed is short enough to copy from a printed sheet.
const new_seed_limit = 1_000_000

fn main() -> u8 {
  options = cli.read<Options>("turned") catch e {
    code = cli.report(e)
    if may_lack_quotes(e) {
      Log.line("turned: if --answers has spaces, put it in quotes")
    }

    return code
  }

  run(options) catch e {
    return match e {
      paging.PastTheEnd(pages) => refuse("--page is past the last page, which is {pages.last_page}")
      answers.StrayCharacter(_) =>
        refuse("--answers takes only A to D, - for a blank, spaces and commas")
      answers.WrongCount(counts) =>
        refuse("--answers has {counts.given}, but --questions is {counts.wanted}")
      io.Error(reason) => io.report(1, "turned: {reason}")
    }
  }

  0
}

// Without quotes, each group of answers after the first is a stray word, or looks like an option if
// it begins with a blank. No command takes an operand, so any that was counted is stray.
fn may_lack_quotes(e: cli.Error) -> Bool {
  Command.from_name(e.command) is some(:mark | :mistakes)
    and (e.operand_count > 0 or e.reason is :unknown_option | :two_dashes)
}

fn refuse(message: LogLine) -> u8 { cli.report(cli.invalid("turned", message)) }

// Whatever can be refused comes before the output is opened, so that a refusal makes nothing.
fn run(options: Options) {
  // The quiz that `mark` names is the one that it marked by.
  claim before report.of(named, marked) { marks.of(named, _) returned marked }

  seed = options.seed else u64(Random.below(new_seed_limit))
  decoys: Decoys = if options.mirrors_only { :mirrors_only } else { :mixed }
  quiz = Quiz { seed, count: options.questions, grade: options.grade, decoys }
  out = options.out?.path()
  match options.command {
    :sheet => {
      span = paging.select(quiz.count, options.page)
      io.save_or_print(out, add => sheet.write(quiz, span, add))
    }
    :key => {
      span = paging.select(quiz.count, options.page)
      io.save_or_print(out, add => key.write(quiz, span, add))
    }
    :mark => {
      marked = mark_answers(quiz, options)
      io.save_or_print(out, add => add(report.of(quiz, marked)))
    }
    :mistakes => {
      found = mistakes.among(mark_answers(quiz, options))
      span = paging.select(found.size, options.page)
      io.save_or_print(out, add => mistakes.write(quiz, found, span, add))
    }
  }
}

fn mark_answers(quiz: Quiz, options: Options) -> List<Mark> {
  typed = options.answers else panic("the command line is refused without --answers")
  marks.of(quiz, answers.read(typed.text(), quiz.count))
}
