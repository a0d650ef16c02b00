// Finds how each function reaches its variables and its callees' environments, in finished records.
import ./captures { Captures }
import ./plan { Access, Call, Closure, Content, Handover, Homes, Location, Record, RecordId }
import ./program { FunctionId, Program, VariableId }
import ./records { Records }
import ./sharing { Sharing }

pub fn find_homes(program: Program, records: [Record]) -> Homes {
  var homes = Homes.filled(program.variables, none)
  for id, record in records {
    for at, slot in record.layout.slots {
      if slot.content is :storage(variable) {
        homes[variable] = Location { record: RecordId(id), slot: u32(at) }
      }
    }
  }

  homes
}

// Where each content is in one environment.
type Slots = Map<Content, u32>

pub fn make_closures(
  program: Program,
  captures: Captures,
  sharing: Sharing,
  records: Records,
  homes: Homes,
) -> SideTable<FunctionId, Closure> {
  var closures = SideTable<FunctionId, Closure>.filled_by(sharing.by_function.items, used => {
    environment = if used is some(id) { records.by_environment[id] } else { none }
    Closure { environment, accesses: [] }
  })

  // This goes an environment at a time, so that each is only read once, however many users it has.
  for environment in sharing.environments {
    record = records.used_by(sharing, environment.users[0]) else panic("a user has a record")
    slots = index_slots(records.all[Int(record)])
    for user in environment.users {
      closures[user].accesses = captures[user].map(id => find_access(homes, slots, id))
      closures[user].calls = find_calls(program, sharing, records, slots, user)
    }
  }

  // A function with no environment captures nothing, but may still call. It hands over only records
  // that it makes itself.
  no_slots = Slots()
  for id: FunctionId, _ in program.functions {
    if records.used_by(sharing, id) is none {
      closures[id].calls = find_calls(program, sharing, records, no_slots, id)
    }
  }

  closures
}

fn index_slots(record: Record) -> Slots {
  var slots = Slots()
  for at, slot in record.layout.slots { slots[slot.content] = u32(at) }
  slots
}

fn find_access(homes: Homes, slots: Slots, variable: VariableId) -> Access {
  home = homes[variable] else return Access { variable, via: none, slot: slots[:copy_of(variable)] }

  // If the environment doesn't point to the variable's home, it's that home itself.
  Access { variable, via: slots.get(:pointer(home.record)), slot: home.slot }
}

fn find_calls(
  program: Program,
  sharing: Sharing,
  records: Records,
  slots: Slots,
  caller: FunctionId,
) -> List<Call> {
  caller.callees.map(callee => Call {
    callee,
    handover: find_handover(sharing, records, slots, caller, callee),
  })
}

fn find_handover(
  sharing: Sharing,
  records: Records,
  slots: Slots,
  caller: FunctionId,
  callee: FunctionId,
) -> Handover {
  record = records.used_by(sharing, callee) else return :nothing
  if records.used_by(sharing, caller) == record { return :own }
  if records.all[Int(record)].maker == caller { return :made(record) }
  :loaded(slots[:pointer(record)])
}
