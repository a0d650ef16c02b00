// A function's outside callees are those outside it that it, or one inside it, calls.
import ./program { FunctionId, Program, is_inside, is_outside_callee }

pub data OutsideCall { function: FunctionId, callee: FunctionId }

// Pairs each function with the outside callees that are its siblings. A call has at most one such
// pair, however deep its caller is.
pub fn find_sibling_calls(program: Program) -> List<OutsideCall> {
  claim every call in result { is_outside_callee(program, call.function, call.callee) }

  if not program.has_calls() { return [] }  // This only saves a walk through all the functions.
  var found = List<OutsideCall>(), path = List<FunctionId>()
  for caller: FunctionId, _ in program.functions {
    step_to(program, caller, edit path)
    for callee in caller.callees {
      scope = callee.parent else continue
      function = path.get(path.partition_point(outer => outer <= scope)) else continue
      if function > scope and function != callee { found.push(OutsideCall { function, callee }) }
    }
  }

  found
}

// A path has the functions around one, outermost first, and then that one. This moves it on to the
// next function.
pub fn step_to(program: Program, function: FunctionId, edit path: List<FunctionId>) {
  proved require is_path(program, path)
  claim is_path(program, path) and path.last() == function

  while path.last() is some(last) and function.parent != last { _ = path.pop() }
  path.push(function)
}

pub spec fn is_path(program: Program, path: [FunctionId]) -> Bool {
  every inner in 0..path.size {
    every outer in 0..inner { is_inside(program, path[inner], path[outer]) }
  }
}
