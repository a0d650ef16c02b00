import ./model { read_model }
import ./parse { parse }
import ./samples { random_helpers }

test "functions have one leader just if they reach each other, and callees rank first" (seed: u32) {
  description = random_helpers(seed)
  (meant, found) = (read_model(description), find_cycles(parse(description)))
  names = meant.functions.keys()
  reached = names.map(name => graph.reachable([name], each => meant.outside_callees(each)))
  for a, caller in names {
    for b, callee in names {
      (goes_there, comes_back) = (reached[a].has(callee), reached[b].has(caller))
      expect (found.leaders.items[a] == found.leaders.items[b]) == (goes_there and comes_back)
      are_siblings = meant.functions[caller].parent == meant.functions[callee].parent
      if are_siblings and goes_there and not comes_back {
        expect found.ranks.items[b] < found.ranks.items[a]
      }
    }
  }
}
