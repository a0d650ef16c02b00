// What the planner hands to a compiler: the records to build, and how to reach each variable.
import ./layout { Layout, word_size }
import ./program { FunctionId, VariableId }

pub type RecordId = index of Plan.records

pub type Content =
  | storage(VariableId)  // The variable itself.
  | copy_of(VariableId)  // Its value at the time when the record is built.
  | pointer(RecordId)    // Its address, or its bytes if it's by value.

pub type Kind = environment | cell

pub type Region =
  | stack
  | heap
  | by_value  // Whoever would hold a pointer to it has its bytes in that word.

// Each call of the maker builds one. If it's on the stack, it ends with that call.
pub data Record { kind: Kind, maker: FunctionId, region: Region, layout: Layout<Content> }

// An environment of one word can be, unless a variable was moved into it: its owner and its users
// would each change their own copy.
pub fn Record.can_be_by_value(self) -> Bool {
  @kind is :environment
    and @layout.size <= word_size
    and not @layout.slots.any(slot => slot.content is :storage(_))
}

pub data Location { record: RecordId, slot: u32 }

// Where each variable's owner finds it. It's none for a plain local.
pub type Homes = SideTable<VariableId, Location?>

// The variable is in `slot` of the environment, or of the record that the slot `via` points to.
pub data Access { variable: VariableId, via: u32?, slot: u32 }

// Where a caller gets its callee's environment.
pub type Handover =
  | nothing
  | own             // It's the caller's environment too.
  | made(RecordId)  // The caller makes it.
  | loaded(u32)     // This slot of the caller's environment points to it.

pub data Call { callee: FunctionId, handover: Handover }

pub data Closure {
  environment: RecordId?,
  accesses: List<Access>,  // One for each captured variable, in the order of their declarations.
  calls: List<Call> = [],  // One for each callee, in the order of their `fn` lines.
}

pub fn Closure.access_to(self, variable: VariableId) -> Access? {
  claim if result is some(access) { @accesses.has(access) and access.variable == variable }

  access = try @accesses.get(@accesses.partition_point(each => each.variable < variable))
  if access.variable == variable { access } else { none }
}

pub data Plan {
  records: List<Record>,  // A record comes after those that it points to.
  homes: Homes,
  closures: SideTable<FunctionId, Closure>,
}
