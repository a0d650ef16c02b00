// Finds the outside callees of each function: those outside it that it, or one inside it, calls.
import ./program { FunctionId, Program }

pub data OutsideCall { function: FunctionId, callee: FunctionId }

// In a deep nest, there can be as many pairs as the square of the depth. So callees come in
// classes, and a function is paired with just the outermost of each class. Those with no class are
// left out, as are those at the top, which need nothing.
pub fn find_outside_calls(program: Program, class_of: fn(FunctionId) -> Int?) -> List<OutsideCall> {
  var found = List<OutsideCall>()
  var last_class = SideTable<FunctionId, Int?>.filled(program.functions, none)
  for call in list_calls(program, class_of) {
    var at = call.caller
    while at != call.scope and at != call.callee and last_class[at] != call.class {
      found.push(OutsideCall { function: at, callee: call.callee })
      last_class[at] = call.class
      at = at.parent else panic("a function is only called inside its parent")
    }
  }

  found
}

// `scope` is the callee's parent.
type Call { class: Int, scope: FunctionId, caller: FunctionId, callee: FunctionId }

// Lists the calls a class at a time, with the outermost callees first.
fn list_calls(program: Program, class_of: fn(FunctionId) -> Int?) -> List<Call> {
  var calls = List<Call>()
  for caller: FunctionId, function in program.functions {
    for callee in function.callees {
      class = class_of(callee) else continue
      scope = callee.parent else continue
      calls.push(Call { class, scope, caller, callee })
    }
  }

  calls.sort_by(call => (call.class, call.scope))
  calls
}
