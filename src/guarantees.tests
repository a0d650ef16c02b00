// The proofs can't show that `is_safe` asks enough. So this damages plans at random, and has the
// toy machine run each one that the check still passes.
import random
import ./layout { pack }
import ./machine
import ./model { read_model }
import ./needs { find_needs }
import ./parse { parse }
import ./plan { Handover, Location }
import ./planner { make_plan }
import ./report { write_report }
import ./safety { passes_check }
import ./samples { random_description, with_small_sizes }

type Damage =
  | maker
  | region
  | passing
  | kind
  | content
  | slot_size
  | order
  | home
  | environment
  | path
  | handover

fn damage(program: Program, edit made: Plan, kind: Damage, edit rng: random.Rng) {
  (id, other) = (RecordId(rng.below(made.records.size)), RecordId(rng.below(made.records.size)))
  function = FunctionId(rng.below(program.functions.size))
  variable = VariableId(rng.below(program.variables.size))
  slots = copy made.records[id].layout.slots
  at = rng.below(slots.size)
  var contents = slots.map(slot => (slot.content, slot.size))
  size = program.variables[variable].size
  match kind {
    :maker => made.records[id].maker = function
    :region => made.records[id].region = if rng.chance(0.5) { :stack } else { :heap }
    :passing => made.records[id].region = :by_value
    :kind => made.records[id].kind = if rng.chance(0.5) { :cell } else { :environment }
    :content => {
      contents[at] = match rng.below(3) {
        0 => (Content.storage(variable), size)
        1 => (Content.copy_of(variable), size)
        else => (Content.pointer(other), u32(8))
      }

      made.records[id].repack(contents)
    }
    :slot_size => {
      contents[at].1 /= 2
      made.records[id].repack(contents)
    }
    :order => made.swap_records(id, other)
    :home => {
      made.homes[variable] = if rng.chance(0.3) {
        none
      } else {
        Location { record: id, slot: u32(at) }
      }
    }
    :environment => made.closures[function].environment = if rng.chance(0.3) { none } else { id }
    :path => if edit made.closures[function].accesses.first() is some(access) {
      if rng.chance(0.5) { access.slot = u32(at) } else { access.via = u32(at) }
    }
    :handover => if edit made.closures[function].calls.first() is some(call) {
      call.handover = [Handover.nothing, :own, :made(id), :loaded(u32(at))][rng.below(4)]
    }
  }
}

fn Record.repack(edit self, contents: [(Content, u32)]) {
  sizes = Map.of_pairs(contents)
  @layout = pack(contents.map(each => each.0), content => sizes[content])
}

// Changes only the order in which two records are built.
fn Plan.swap_records(edit self, a: RecordId, b: RecordId) {
  @records.swap(Int(a), Int(b))
  for edit record in @records {
    record.repack(record.layout.slots.map(slot => match slot.content {
      :pointer(target) => (Content.pointer(swapped(target, a, b)), slot.size)
      else => (slot.content, slot.size)
    }))
  }

  for edit place in @homes.items {
    if edit place is some(home) { home.record = swapped(home.record, a, b) }
  }

  for edit closure in @closures.items {
    closure.environment = closure.environment.map(id => swapped(id, a, b))
    for edit call in closure.calls {
      if call.handover is :made(id) { call.handover = :made(swapped(id, a, b)) }
    }
  }
}

fn swapped(id: RecordId, a: RecordId, b: RecordId) -> RecordId {
  if id == a { b } else if id == b { a } else { id }
}

// Returns the kinds of damage that changed the plan and still passed.
fn run_damaged_plans(seed: u32, has_calls: Bool) -> List<Damage> {
  damage_and_run(random_description(seed, has_calls), seed, by_value: false)
}

fn damage_and_run(description: Str, seed: u32, by_value: Bool) -> List<Damage> {
  (program, meant) = (parse(description), read_model(description))
  sound = make_plan(program, seed % 5, by_value)
  var rng = random.new(seed), passed = List<Damage>()
  if sound.records.is_empty() { return passed }
  for kind in Damage.all {
    var damaged = copy sound
    damage(program, edit damaged, kind, edit rng)
    if damaged == sound or not passes_check(program, find_needs(program), damaged) { continue }
    var printed = List<u8>()
    write_report(program, damaged, piece => printed.extend(piece))
    machine.run(meant, printed.utf8_lossy(), seed)
    passed.push(kind)
  }

  passed
}

test "a damaged plan is refused, or still does what the program means" (seed: u32) {
  _ = run_damaged_plans(seed, has_calls: each(false, true))
}

test "a damaged plan of small records is refused, or still does what it means" (seed: u32) {
  description = with_small_sizes(random_description(seed, has_calls: each(false, true)), seed)
  _ = damage_and_run(description, seed, by_value: each(false, true))
}

test "some damage is harmless, so the machine does run plans that the planner wouldn't make" {
  has_calls = each(false, true)
  passed = List.filled_by(200, seed => run_damaged_plans(u32(seed), has_calls)).flatten()
  for kind in [Damage.region, :passing, :kind, :order] {
    expect passed.count(each => each == kind) >= 5
  }
}
