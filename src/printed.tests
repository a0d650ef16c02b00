// Reads a report's layouts and paths back from its text. It shares no types with the plan.
import ./model { number }

pub type SlotKind = storage | copy_of | pointer | value_of

pub data PrintedSlot { offset: Int, kind: SlotKind, name: Text }

// Whether its name is a record's, and not a variable's.
pub fn PrintedSlot.has_record(self) -> Bool { @kind is :pointer | :value_of }

pub type PrintedRegion = stack | heap | by_value

pub data PrintedRecord {
  size: Int,
  region: PrintedRegion,
  maker: Text,
  slots: List<PrintedSlot> = [],
}

pub data PrintedFunction {
  environment: Text?,
  paths: Map<Text, Text> = Map(),
  calls: List<(Text, Text)> = [],
}

pub data Printed {
  records: Map<Text, PrintedRecord> = Map(),
  functions: Map<Text, PrintedFunction> = Map(),
}

pub fn read_report(report: Str) -> Printed {
  var printed = Printed {}, current = ""
  for line in report.replace(":", "").replace(",", "").lines() {
    match line.words().list() {
      [name, size, _, "on", "the", region, "made", "by", maker]
          | [name, size, _, "by", region, "made", "by", maker] => {
        printed.records[name] = PrintedRecord {
          size: number(size),
          region: read_region(region),
          maker,
        }

        current = name
      }
      [name, verb, record] if verb == "uses" or verb == "no" => {
        printed.functions[name] = PrintedFunction {
          environment: if verb == "no" { none } else { record },
        }

        current = name
      }
      [name, "at" | "is", path] => printed.functions[current].paths[name] = path
      ["calls", callee, "with", handed] => printed.functions[current].calls.push((callee, handed))
      [offset, first, ..] if offset.starts_with("+") => {
        name = line.words().last() else panic("a slot has a name")
        slot = PrintedSlot { offset: number(offset), kind: read_slot_kind(first), name }
        printed.records[current].slots.push(slot)
      }
      else => {}
    }
  }

  printed
}

table read_region(word: Str) -> PrintedRegion {
  "heap"  => :heap
  "value" => :by_value
  else    => :stack
}

table read_slot_kind(first_word: Str) -> SlotKind {
  "copy"    => :copy_of
  "pointer" => :pointer
  "value"   => :value_of
  else      => :storage
}
