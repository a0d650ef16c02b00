// Finds the outside callees of each function: those outside it that it, or one inside it, calls.
import ./program { FunctionId, Program, is_inside, is_outside_callee }

pub data OutsideCall { function: FunctionId, callee: FunctionId }

// Pairs each function with the outside callees that are its siblings. A call has at most one such
// pair, however deep its caller is.
pub fn find_sibling_calls(program: Program) -> List<OutsideCall> {
  claim every call in result { is_outside_callee(program, call.function, call.callee) }

  var found = List<OutsideCall>(), path = List<FunctionId>()
  for caller: FunctionId, _ in program.functions {
    step_to(program, caller, edit path)
    for callee in caller.callees {
      scope = callee.parent else continue
      function = path.get(path.partition_point(outer => outer <= scope)) else continue
      if function > scope and function != callee { found.push(OutsideCall { function, callee }) }
    }
  }

  found
}

// A path has the functions around one, outermost first, and then that one. This moves it on to the
// next function.
pub fn step_to(program: Program, function: FunctionId, edit path: List<FunctionId>) {
  proved require is_path(program, path)
  claim is_path(program, path) and path.last() == function

  while path.last() is some(last) and function.parent != last { _ = path.pop() }
  path.push(function)
}

pub spec fn is_path(program: Program, path: [FunctionId]) -> Bool {
  every inner in 0..path.size {
    every outer in 0..inner { is_inside(program, path[inner], path[outer]) }
  }
}

// In a deep nest, there can be as many pairs as the square of the depth. So callees come in
// classes, and a function is paired with just the outermost of each class. Those with no class are
// left out, as are those at the top, which need nothing.
pub fn find_outside_calls(program: Program, class_of: fn(FunctionId) -> Int?) -> List<OutsideCall> {
  var found = List<OutsideCall>()
  var last_class = SideTable<FunctionId, Int?>.filled(program.functions, none)
  for call in list_calls(program, class_of) {
    var at = call.caller
    while at != call.scope and at != call.callee and last_class[at] != call.class {
      found.push(OutsideCall { function: at, callee: call.callee })
      last_class[at] = call.class
      at = at.parent else panic("a function is only called inside its parent")
    }
  }

  found
}

// `scope` is the callee's parent.
type Call { class: Int, scope: FunctionId, caller: FunctionId, callee: FunctionId }

// Lists the calls a class at a time, with the outermost callees first.
fn list_calls(program: Program, class_of: fn(FunctionId) -> Int?) -> List<Call> {
  var calls = List<Call>()
  for caller: FunctionId, function in program.functions {
    for callee in function.callees {
      class = class_of(callee) else continue
      scope = callee.parent else continue
      calls.push(Call { class, scope, caller, callee })
    }
  }

  calls.sort_by(call => (call.class, call.scope))
  calls
}
