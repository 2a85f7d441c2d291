// overlay [FILE]
//
// Reads a description of a controller's firmware, and gives its functions' frames fixed addresses.
import cli
import io
import system
import ./description
import ./firmware { Firmware }
import ./layout { Layout }
import ./report
import ./simulation

// Assigns fixed addresses to functions' working storage, and shares bytes between frames that can't
// be active together. Each line of the description is one of these:
//
//   memory FIRST LAST
//   modes MODE...
//   function NAME BYTES [align BYTES]
//   call CALLER -> CALLEE... [in MODE...]
//   start NAME [in MODE...]
//   interrupt NAME priority NUMBER [in MODE...]
//   switch FUNCTION to MODE [in MODE...]
data Options {
  file: cli.FileOrDash?,  // the description, which is otherwise read from standard input
}

Options is cli.Cli { file as "FILE" }

table Fault    | exit_code: u8 {
  refused      | 1
  read_failed  | 2
  write_failed | 3
  check_failed | 4
}

data Failure { fault: Fault, message: Text }

fn read_input(file: cli.FileOrDash?) -> List<u8> {
  reader = io.reader_or_stdin(file?.path())
  reader.read_all()
}

fn print(text: Str) {
  io.with_stdout(add => add(text)) catch e {
    fail Failure { fault: :write_failed, message: "the output is incomplete: {e.text()}" }
  }
}

fn run(options: Options) {
  input = read_input(options.file) catch e { fail Failure { fault: :read_failed, message: "{e}" } }
  firmware = description.read(input) catch e { fail Failure { fault: :refused, message: "{e}" } }
  print_and_check(firmware, layout.lay_out(firmware))
}

fn print_and_check(firmware: Firmware, placed: Layout) {
  chain = report.longest_chain(firmware, placed)
  if not placed.fits(firmware) {
    print(chain)  // It shows what has to shrink. A map is left out, so that nobody builds from it.
    fail Failure { fault: :refused, message: report.shortage(firmware, placed) }
  }

  print(report.memory_map(firmware, placed) + chain)
  call_count = simulation.run(firmware, placed, placed.total(firmware)) catch e {
    fail Failure {
      fault: :check_failed,
      message: "don't use this layout, as its check failed: {e}",
    }
  }

  print("Checked: {call_count.with_noun("simulated call")} found every pattern intact\n")
}

fn report_failure(failure: Failure) -> u8 {
  io.report(failure.fault.exit_code, "overlay: {system.unquoted_line(failure.message)}")
}

fn main() -> u8 {
  // A failed check always ends the command with 4, and nothing else does.
  claim (result == 4) == (simulation.run failed _)

  // Unless it's only asked for help, the command succeeds only after a check has passed.
  claim result != 0 or not run called or simulation.run returned _

  // The layout that's printed is the one that the proofs are about, and it fits in the memory.
  claim before report.memory_map(firmware, placed) {
    any layout.lay_out(given) returned laid_out {
      identical(given, firmware) and identical(laid_out, placed)
    } and placed.fits(firmware)
  }

  // It's also the one that's checked, against its own total.
  claim before simulation.run(firmware, placed, total) {
    any report.memory_map(shown_firmware, shown) returned _ {
      identical(shown_firmware, firmware) and identical(shown, placed)
    } and total == placed.total(firmware)
  }

  options = cli.read<Options>("overlay") catch e { return cli.report(e) }
  run(options) catch failure { return report_failure(failure) }
  0
}
