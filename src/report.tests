import ./description
import ./layout { lay_out }

test "the chain shows padding, and says when no one mode runs it" {
  firmware = description.read("""
    modes x y
    function main 3
    function tick 4 align 4
    function log 2
    start main in x
    interrupt tick priority 5
    call tick -> log in y
    """)

  expect longest_chain(firmware, lay_out(firmware)).lines() == [
    "Chain that sets the total",
    "Padding  Bytes  Sum  Step",
    "      0      3    3  start main in x",
    "      1      4    8  interrupt tick priority 5",
    "      0      2   10    -> log in y",
    "No one mode runs all of this chain. A frame that modes share has just one address.",
    "",
  ]
}

test "frames that touch aren't drawn in the same column" {
  expect picture(0, 8, 80) == "###............................."
  expect picture(8, 72, 80) == "...#############################"
}

test "a tiny frame is drawn as a line, and an empty one not at all" {
  expect picture(999, 1, 1000) == "...............................#"
  expect picture(998, 1, 1000) == "...............................|"
  expect picture(0, 0, 0) == "................................"
}
