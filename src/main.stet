// light-balance FILE [--patches N]
//
// Reads a gallery's description, chooses its dimmer levels and prints the report. Only this module
// uses files or the terminal.
import cli
import io
import system
import ./audit
import ./description { Mistake }
import ./patches { PatchCount, usual_count }
import ./report
import ./study { Study }
import ./survey

// Sets a gallery's dimmers so that labels and walkways are readable and no work exceeds its limit.
data Options {
  file: cli.FileOrDash,               // the gallery's description in JSON, or - for standard input
  patches: PatchCount = usual_count,  // roughly how many patches to use; more is finer, and slower
}

Options is cli.Cli { file as "FILE", patches as "--patches N" }

table Exit        | code: u8 {
  all_lit         | 0
  underlit        | 1
  bad_input       | 2
  lost_output     | 3
  below_essential | 4
}

fn complain(exit: Exit, message: Str) -> u8 {
  io.report(exit.code, "light-balance: {system.unquoted_line(message)}")
}

fn main() -> u8 {
  options = cli.read<Options>("light-balance") catch e { return cli.report(e) }
  source = io.reader_or_stdin(options.file.path()).read_all() catch e {
    return complain(:bad_input, "{e}")
  }

  (surveyed, choice) = audit.settle(
    Study(description.parse(source), options.patches)
  ) catch Mistake(mistake) {
    return complain(:bad_input, mistake.message)
  }

  io.write_stdout(report.text(surveyed, choice)) catch e {
    return complain(:lost_output, "the report is incomplete: {e}")
  }

  if surveyed.has_any_below_essential(choice.levels) { return Exit.below_essential.code }
  is_all_lit = survey.underlit_goals(surveyed.goals, choice.levels).is_empty()
  if is_all_lit { Exit.all_lit.code } else { Exit.underlit.code }
}
