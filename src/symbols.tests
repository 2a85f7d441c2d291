import ./description
import ./layout { lay_out }

fn groups_of(text: Str) -> List<Group> {
  firmware = description.read(text)
  by_function(firmware, lay_out(firmware))
}

test "a function with one frame gets its address twice" {
  location = Location { priority: 7, address: 4 }
  groups = groups_of("memory 1 99\nfunction a 6 align 4\ninterrupt a priority 7")
  expect groups[0].symbols
    == [:size(6), :alignment(4), :frame(location), :only_frame(location), :selector([location])]
}

test "two frames come lowest priority first, and count as two even at one address" {
  groups = groups_of("""
    modes x y
    function a 6
    interrupt a priority 10 in x
    interrupt a priority 2 in y
    """)

  low = Location { priority: 2, address: 0 }
  high = Location { priority: 10, address: 0 }
  expect groups[0].symbols
    == [:size(6), :alignment(1), :frame(low), :frame(high), :selector([low, high])]
}

test "an empty function gets only its size, and one that's never called gets nothing" {
  groups = groups_of("function a 0 align 8\nfunction b 0\nfunction c 4\nstart a")
  expect groups.map(group => group.symbols) == [[:size(0)], [], []]
}

test "functions are sorted in ASCII order once their punctuation is replaced" {
  declared = ["a.z", "aZ", "a::b", "a_c", "a", "$a", "B", "9", "ab"]
  groups = groups_of(declared.map(name => "function {name} 1\n").join("") + "start a")
  expect groups.map(group => group.name) == ["9", "B", "_a", "a", "aZ", "a__b", "a_c", "a_z", "ab"]
}

test "two functions can't share a name, even if one is empty or never called" {
  first = each("a.b", "a:b", "a$b")
  size = each(0, 4)
  call = each("", "call a_b -> {first}")

  // As they're declared, aZ sorts between the two.
  text = "function a_b 8\nfunction aZ 1\nfunction {first} {size}\nstart a_b\n{call}"
  expect groups_of(text) fails NameClash { first, second: "a_b", name: "a_b" }
}

test "names that differ in case, or in how much punctuation they have, don't clash" {
  groups = groups_of("function a.b 1\nfunction A.b 1\nfunction a::b 1\nstart a.b")
  expect groups.map(group => group.name) == ["A_b", "a__b", "a_b"]
}
