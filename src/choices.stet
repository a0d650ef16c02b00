// Runs each decision in turn: who shares, what is bundled, and what is copied or boxed.
import ./bundles { BundleId, Bundles, find_bundles }
import ./captures { Captures }
import ./groups { find_groups }
import ./heap_choices { choose_heap }
import ./needs { Needs }
import ./placement { Placements, place_bundles }
import ./pointers { Pointers, find_pointers }
import ./program { Program, VariableId }
import ./replacements { Replacements, find_replacements }
import ./sharing { Sharing, share_environments }

pub data Choices {
  sharing: Sharing,
  pointers: Pointers,
  bundles: Bundles,
  replacements: Replacements,
  placements: Placements,
}

// Keeping a child apart from its parent can get a variable boxed, so the sharing is decided again
// once the cells are known.
pub fn make_choices(program: Program, captures: Captures, needs: Needs, load_cost: u32) -> Choices {
  groups = find_groups(program, needs)
  first_heap = choose_heap(program, captures, groups)
  first_sharing = share_environments(program, captures, groups, first_heap)
  first = choices_for(program, captures, needs, first_sharing, load_cost)
  heap = choose_heap(program, captures, groups, first.boxed_variables())
  if heap == first_heap { return first }
  choices_for(
    program,
    captures,
    needs,
    share_environments(program, captures, groups, heap),
    load_cost,
  )
}

pub fn choices_for(
  program: Program,
  captures: Captures,
  needs: Needs,
  take sharing: Sharing,
  load_cost: u32,
) -> Choices {
  pointers = find_pointers(program, sharing)
  bundles = find_bundles(program, captures, sharing)
  replacements = find_replacements(program, needs, sharing, pointers, bundles)
  placements = place_bundles(program, sharing, bundles, replacements, load_cost)
  Choices { sharing, pointers, bundles, replacements, placements }
}

fn Choices.boxed_variables(self) -> List<VariableId> {
  var boxed = List<VariableId>()
  for id: BundleId, bundle in @bundles.all {
    if @placements[id] is :in_cell and bundle.escapes { boxed.extend(bundle.variables) }
  }

  boxed
}
