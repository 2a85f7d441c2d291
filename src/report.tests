test "frames that touch aren't drawn in the same column" {
  expect picture(0, 8, 80) == "###............................."
  expect picture(8, 72, 80) == "...#############################"
}

test "a tiny frame is drawn as a line, and an empty one not at all" {
  expect picture(999, 1, 1000) == "...............................#"
  expect picture(998, 1, 1000) == "...............................|"
  expect picture(0, 0, 0) == "................................"
}
