// Reads the command line, and prints or saves what it asks for.
import cli
import io
import ./grade { Grade }
import ./key
import ./quiz { Count, Quiz }
import ./sheet

// Makes mental rotation questions. The same options always give the same questions.
data Options {
  command: Command,
  seed: u64?,            // which questions to make; a sheet without one gets a new seed
  questions: Count = 5,  // how many; five fill a page of A4 or Letter
  grade: Grade?,         // one grade for them all, instead of rising from easy to hard
  out: cli.File?,        // where to save it, instead of printing it
} where command == :sheet or seed is not none, "give the --seed that's at the foot of the sheet"

type Command =
  | sheet  // draw the questions, as SVG
  | key    // draw each shape turning to meet its answer, as SVG

Options is cli.Cli {
  command as "COMMAND",
  seed as "-s --seed",
  questions as "-n --questions",
  grade as "-g --grade",
  out as "-o --out"
}

// A new seed is short enough to copy from a printed sheet.
const new_seed_limit = 1_000_000

fn main() -> u8 {
  options = cli.read<Options>("turned") catch e { return cli.report(e) }
  seed = options.seed else u64(Random.below(new_seed_limit))
  quiz = Quiz { seed, count: options.questions, grade: options.grade }
  io.save_or_print(options.out?.path(), add => match options.command {
    :sheet => sheet.write(quiz, add)
    :key => key.write(quiz, add)
  }) catch e {
    return io.report(1, "turned: {e}")
  }

  0
}
