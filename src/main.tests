// The tests of the real main are in end_to_end/, by subject, and run it by `with_tool`. The ones
// here need a layout that fails its check.
import server/scenarios { CommandResult, run_command }

pub const brakes: [u8] = embed "../examples/brakes.txt"

// Runs the scene on a simulated machine that has the tool and brakes.txt.
pub fn with_tool(scene: fn()) {
  scenarios.run(main, autostart: false, files: [("brakes.txt", brakes.utf8_lossy())], scene)
}

// No input leads to a wrong layout, so this stands in for main with one that has been damaged.
fn with_overlap(input: Str, finish: fn(Firmware, Layout) fails Failure) -> u8 {
  firmware = description.read(input) catch e { panic("{e}") }
  var placed = layout.lay_out(firmware)
  placed.levels[0][1].highest.address = 3
  finish(firmware, placed) catch failure { return report_failure(failure) }
  0
}

fn main_with_overlap() -> u8 {
  with_overlap("function a 4\nfunction b 4\nstart a\ncall a -> b", print_and_check)
}

test "a layout that fails its check ends the tool with 4, and isn't called checked" with scenarios {
  scenarios.run(main_with_overlap, autostart: false, () => {
    result = run_command("")
    expect result.exit_code == 4
    expect result.stdout.starts_with("Memory map\n") and not result.stdout.contains("Checked")
    expect result.stderr
      == "overlay: don't use this layout, as its check failed: "
        + "a at priority 0 had its byte at 0x0003 overwritten\n"
  })
}

// Its names clash too, but that only counts for a description that would otherwise pass.
fn emit_with_overlap() -> u8 {
  with_overlap("function a.b 4\nfunction a_b 4\nstart a.b\ncall a.b -> a_b", (firmware, placed) => {
    check_and_emit(firmware, placed, :header, "OVL")
  })
}

test "a layout that fails its check gives no symbols" with scenarios {
  scenarios.run(emit_with_overlap, autostart: false, () => {
    stderr = "overlay: don't use this layout, as its check failed: "
      + "a.b at priority 0 had its byte at 0x0003 overwritten\n"
    expect run_command("") == CommandResult { exit_code: 4, stderr }
  })
}
