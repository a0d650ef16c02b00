// An environment or a group holds each variable that any of its users captures.
import ./captures { Captures }
import ./program { FunctionId, Program, VariableId }

// The holders of each variable, once each, in the order that they were added.
pub type Holders<Id> { by_variable: SideTable<VariableId, List<Id>> }

pub fn Holders.new<Id: Plain>(program: Program) -> Holders<Id> {
  Holders { by_variable: SideTable.filled(program.variables, []) }
}

pub fn Holders.of<Id>(self, variable: VariableId) -> [Id] { @by_variable[variable] }

// Add each holder just once, with all of its users.
pub fn Holders.add<Id: Plain + Equal>(
  edit self,
  captures: Captures,
  holder: Id,
  users: [FunctionId],
) {
  for user in users {
    for variable in captures[user] {
      if @by_variable[variable].last() != holder { @by_variable[variable].push(holder) }
    }
  }
}
