// overlay [--emit header|linker] [--prefix WORD] [FILE]
//
// Reads a description of a controller's firmware, and gives its functions' frames fixed addresses.
import cli
import io
import system
import ./description
import ./emit { Form, Prefix }
import ./firmware { Firmware }
import ./fixed
import ./layout { Layout }
import ./report
import ./simulation

// Assigns fixed addresses to functions' working storage, and shares bytes between frames that can't
// be active together. Each line of the description is one of these:
//
//   memory FIRST LAST
//   modes MODE...
//   function NAME BYTES [align BYTES] [at ADDRESS]
//   call CALLER -> CALLEE... [in MODE...]
//   start NAME [in MODE...]
//   interrupt NAME priority NUMBER [in MODE...]
//   switch FUNCTION to MODE [in MODE...]
data Options {
  file: cli.FileOrDash?,  // the description, which is otherwise read from standard input
  emit: Form?,            // print symbols for the firmware's build, in place of the report
  prefix: Prefix?,        // begin every symbol with WORD, in place of OVL
} where prefix is none or emit is not none, "--prefix needs --emit"

Options is cli.Cli {
  file as "FILE", emit as "--emit FORM", prefix as "--prefix WORD"
}

table Fault    | exit_code: u8 {
  refused      | 1
  read_failed  | 2
  write_failed | 3
  check_failed | 4
}

data Failure { fault: Fault, message: Text }

fn read_input(file: cli.FileOrDash?) -> List<u8> {
  reader = io.reader_or_stdin(file?.path())
  reader.read_all()
}

fn print(text: Str) {
  io.with_stdout(add => add(text)) catch e {
    fail Failure { fault: :write_failed, message: "the output is incomplete: {e.text()}" }
  }
}

fn run(options: Options) {
  claim (fails Failure { fault: :check_failed, .. }) == (simulation.run failed _)

  input = read_input(options.file) catch e { fail Failure { fault: :read_failed, message: "{e}" } }
  firmware = description.read(input) catch e { fail Failure { fault: :refused, message: "{e}" } }
  placed = layout.lay_out(firmware)
  fixed.check(firmware, placed) catch e { fail Failure { fault: :refused, message: "{e}" } }
  if not placed.fits(firmware) {
    // The chain shows what has to shrink. A map is left out, so that nobody builds from it.
    show_chain(report.longest_chain(firmware, placed), options)
    fail Failure { fault: :refused, message: report.shortage(firmware, placed) }
  }

  match options.emit {
    none => print_and_check(firmware, placed)
    some(form) => check_and_emit(firmware, placed, form, options.prefix else emit.default_prefix)
  }
}

// With --emit, standard output is for symbols alone.
fn show_chain(chain: Str, options: Options) {
  match options.emit {
    none => print(chain)
    some(_) => io.print_error(chain.trim_suffix("\n"))  // print_error adds a newline of its own.
  }
}

fn print_and_check(firmware: Firmware, placed: Layout) {
  print(report.memory_map(firmware, placed) + report.longest_chain(firmware, placed))
  call_count = check(firmware, placed)
  print("Checked: {call_count.with_noun("simulated call")} found every pattern intact\n")
}

// A build takes whatever is on standard output, so nothing goes there until nothing else can fail.
fn check_and_emit(firmware: Firmware, placed: Layout, form: Form, prefix: Prefix) {
  _ = check(firmware, placed)
  symbols = emit.text(firmware, placed, form, prefix) catch e {
    fail Failure { fault: :refused, message: "{e}" }
  }

  print(symbols)
}

// Returns the number of simulated calls.
fn check(firmware: Firmware, placed: Layout) -> Int {
  simulation.run(firmware, placed, placed.total(firmware)) catch e {
    fail Failure {
      fault: :check_failed,
      message: "don't use this layout, as its check failed: {e}",
    }
  }
}

fn report_failure(failure: Failure) -> u8 {
  io.report(failure.fault.exit_code, "overlay: {system.unquoted_line(failure.message)}")
}

spec fn is_emitting() -> Bool {
  any cli.read<Options>(_, _, _, _, _) returned options { options.emit is not none }
}

// It's the layout that the proofs are about, it fits in the memory, and it keeps every `at`.
spec fn is_usable(firmware: Firmware, placed: Layout) -> Bool {
  any layout.lay_out(given) returned laid_out {
    identical(given, firmware) and identical(laid_out, placed)
  }
    and placed.fits(firmware)
    and fixed.keeps_addresses(firmware, placed)
}

spec fn has_been_mapped(firmware: Firmware, placed: Layout) -> Bool {
  any report.memory_map(shown_firmware, shown) returned _ {
    identical(shown_firmware, firmware) and identical(shown, placed)
  }
}

spec fn has_passed_check(firmware: Firmware, placed: Layout) -> Bool {
  any simulation.run(checked_firmware, checked, _) returned _ {
    identical(checked_firmware, firmware) and identical(checked, placed)
  }
}

fn main() -> u8 {
  // A failed check always ends the command with 4, and nothing else does.
  claim (result == 4) == (simulation.run failed _)

  // Unless it's only asked for help, the command succeeds only after a check has passed.
  claim result != 0 or not run called or simulation.run returned _

  // A chain is made even if the frames don't fit, but never if one has left its fixed address.
  claim before report.longest_chain(firmware, placed) { fixed.keeps_addresses(firmware, placed) }

  claim before report.memory_map(firmware, placed) { is_usable(firmware, placed) }

  // The map's layout is the one that's checked, against its own total. With --emit, there's no map.
  claim before simulation.run(firmware, placed, total) {
    (is_emitting() or has_been_mapped(firmware, placed)) and total == placed.total(firmware)
  }

  claim before emit.text(firmware, placed, _, _) {
    is_usable(firmware, placed) and has_passed_check(firmware, placed)
  }

  // With --emit, only those symbols are printed, and the command succeeds only if they were.
  claim before print(printed) {
    not is_emitting() or any emit.text returned symbols { symbols == printed }
  }

  claim result != 0 or not is_emitting() or print returned _
  claim never uses Stdout except [print, cli.read, cli.report]

  options = cli.read<Options>("overlay", reject_repeats: true) catch e { return cli.report(e) }
  run(options) catch failure { return report_failure(failure) }
  0
}
