// The nested functions that are to be planned, with every name resolved.

pub type FunctionId = index of Program.functions
pub type VariableId = index of Program.variables

pub data Function {
  name: Text,
  parent: FunctionId?,  // The function that creates this one, which is earlier in the list.
  calls: u64,           // How often it's called in a whole run.
  escapes: Bool,        // Whether it may outlive the call that created it.
}

pub data Variable {
  name: Text,
  size: u32,
  owner: FunctionId,
  users: List<FunctionId> = [],  // The functions that read or assign it, once for each mention.
  changes: Bool = false,         // Whether anything assigns it after it has its first value.
}

pub data Program { functions: List<Function> = [], variables: List<Variable> = [] }
