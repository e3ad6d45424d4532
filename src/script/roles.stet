// Says how a number is taken where it gets a name, by that name and by the script's comments.
import ./naming { Role }
import ./syntax { Script, Target, VariableId }

// Where a number has come from, if it's about to get a name and no measurement went into it.
pub type Source =
  | zero     // written in the script, like an empty tally
  | written  // any other number that's written in the script
  | fixed    // worked out from fixed numbers

pub type Occasion = assignment | parameter

// Chooses between a measurement and a fixed number. `said` is what `Roles.of` gives for its place.
pub table choose(said: Role?, source: Source, occasion: Occasion) -> Role {
  some(role) | _                 | _           => role
  none       | :fixed            | _           => :fixed
  none       | :zero             | :assignment => :fixed
  none       | :zero or :written | _           => :measurement
}

pub type Roles {
  script: read Script,
  marks: Map<Int, Role>,                  // by line
  marked: Map<VariableId, Role> = Map(),  // A mark also stands for its variable's later numbers.
}

pub fn Roles.new(script: Script) -> Roles {
  var marks = Map<Int, Role>()
  for comment in script.comments {
    if naming.role_in_comment(comment.text) is some(role) { marks[comment.line] = role }
  }

  Roles { script, marks }
}

pub fn Roles.mark_on(self, line: Int) -> Role? { @marks.get(line) }

pub fn Roles.note_mark(edit self, target: Target) {
  if @marks.get(target.line) is some(mark) { @marked[target.variable] = mark }
}

// Returns none if neither a comment nor its name gives one.
pub fn Roles.of(self, target: Target) -> Role? {
  if @marks.get(target.line) is some(mark) { return mark }
  if @marked.get(target.variable) is some(earlier_mark) { return earlier_mark }
  naming.role_of_name(@script.variables[target.variable].name, @own_name(target.variable))
}

// Says whether a number that's passed on this line is a measurement, whatever its parameter's name.
pub fn Roles.is_passed_as_size(
  self,
  parameter: Target,
  line: Int,
  is_first_and_written: Bool,
) -> Bool {
  (is_first_and_written and @mark_on(parameter.line) != :fixed) or @mark_on(line) == :measurement
}

// What a variable's name is judged by. For `sts['body']` that's `body`, since a table of stitches
// may well hold one size's.
pub fn Roles.own_name(self, variable: VariableId) -> Text {
  name = @script.variables[variable].name
  slot = @script.variables[variable].slot else return name
  naming.words_in(name[@script.variables[slot.owner].name.size..])
}

test choose {
  :measurement, :zero, :assignment => :measurement
  :fixed, :written, :parameter     => :fixed
  none, :written, :assignment      => :measurement
  none, :zero, :assignment         => :fixed
  none, :zero, :parameter          => :measurement
  none, :fixed, :parameter         => :fixed
}
