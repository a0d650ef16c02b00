import ./captures { find_captures }
import ./choices { choices_for }
import ./needs { find_needs }
import ./samples { first_sharing, parse_lines }

fn first_placement(lines: Str, load_cost: u32 = 0) -> Placement {
  program = parse_lines(lines)
  (captured, needed) = (find_captures(program), find_needs(program))
  choices_for(program, captured, needed, first_sharing(program), load_cost).placements.items[0]
}

// Two functions that each have a variable of their own, and x in common.
fn two_users(size: Int, attributes: Str, verb: Str = "reads") -> Text {
  "fn top \{; var x {size}; var a 8; var b 8;"
    + "fn f {attributes} \{; reads x a; }; fn g {attributes} \{; {verb} x; reads b; }; }"
}

test "a constant is boxed once two copies take more than a cell, its header and two pointers" {
  expect first_placement(two_users(24, "escapes")) == :in_environments
  expect first_placement(two_users(25, "escapes")) == :in_cell
}

test "a constant stays in its frame once it's larger than a pointer, if nothing escapes" {
  expect first_placement(two_users(8, "")) == :in_environments
  expect first_placement(two_users(9, "")) == :in_cell
}

test "a constant is copied for functions that are called often" {
  // The cell saves 40 bytes.
  expect first_placement(two_users(64, "calls 4 escapes"), load_cost: 4) == :in_cell
  expect first_placement(two_users(64, "calls 5 escapes"), load_cost: 4) == :in_environments
}

test "a changing variable gets a cell at any cost, if two environments hold it" {
  expect first_placement(two_users(1, "calls 999 escapes", "assigns"), load_cost: 999) == :in_cell
}

test "a changing variable that only one environment holds can live there" {
  expect first_placement(`fn top {; var x 8; fn f escapes {; assigns x; }; }`) == :in_environments
}

test "a cell costs a caller nothing if it has to load its callee's environment anyway" {
  calls = each("", "calls f")
  lines =
    "fn top \{; var x 8; var y 8; fn f \{; reads x; }; fn g calls 99 \{; reads x y; {calls}; }; }"
  expect (first_placement(lines, load_cost: 4) is :in_environments) == calls.is_empty()
}

test "a constant is copied if a caller would load a cell in place of a record that it makes" {
  // The cell saves 16 bytes.
  lines = `fn top {; var x 12; var y 8; fn f {; reads y; calls g; fn g {; reads x; }; }; }`
  expect first_placement(lines, load_cost: 15) == :in_cell
  expect first_placement(lines, load_cost: 16) == :in_environments
}
