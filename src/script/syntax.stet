// A sizing script, reduced to the few constructs that matter to a remainder. The reduced script can
// do all that the real one does, and perhaps more. syntax.py answers the port, with Python's ast.

// Positions in a Script's lists.
pub type VariableId = Size
pub type FunctionId = Size

pub data Script {
  text: Text,  // decoded, with a plain newline after each line
  variables: List<Variable>,
  functions: List<Function>,
  body: List<Statement>,
  requirements: List<Requirement>,
  comments: List<Comment>,  // those that aren't requirements
  flows: List<Flow>,
  has_lazy_code: Bool,  // Unpacking a value may run code that isn't followed, as with a generator.
}

pub data Requirement { line: Int, subject: Text, wording: Text, mentions: List<Mention> }

// A word of a requirement that's also the name of a variable, as seen from the comment's place.
pub data Mention { word: Text, variable: VariableId }

pub fn Requirement.variable_named(self, name: Str) -> VariableId? {
  @mentions.first_where(mention => mention.word == name)?.variable
}

pub data Comment { line: Int, text: Text }

// Code that isn't followed may give the value of an expression to a variable, or put it inside one.
pub data Flow { source: Span, target: Target }

pub data Variable {
  name: Text,
  is_bound_once: Bool,  // Only one place in the script gives it a value.
  is_set_once: Bool,    // a global with one assignment, which isn't in a loop
  is_volatile: Bool,    // `global`, `nonlocal` or `:=` may change it at any time
  slot: Slot?,          // if it's a field or an item
}

// A field of a plain name, or its item under a key that's written out.
pub data Slot { owner: VariableId, key: Key }

pub type Key =
  | field(Text)
  | index(Int)
  | label(Text)  // any other key, or a field if the script can reach those as items
  | any_index    // These last three say how far a write may reach, and are never a slot's.
  | any_item
  | anything

// Says whether a write under this key may change what's held under another.
pub table Key.may_change(self, held: Key) -> Bool {
  :anything               | _         => true
  :any_item               | :field(_) => false
  :any_item               | _         => true
  :any_index or :index(_) | :index(_) => true
  _                       | _         => self == held
}

// Two indexes of one list can only meet if one counts from its end.
pub fn Slot.may_change(self, held: Slot) -> Bool {
  are_apart =
    @owner == held.owner and (@key, held.key) is (:index(i), :index(j)) and (i < 0) == (j < 0)
  @key.may_change(held.key) and not are_apart
}

// Lambdas, comprehensions and the bodies of classes are functions too.
pub data Function {
  parameters: List<Parameter>,
  locals: List<VariableId>,
  body: List<Statement>,
  has_unseen_callers: Bool,
}

pub data Parameter {
  target: Target,
  is_positional: Bool,
  preset: Expression?,
  may_be_passed: Bool,  // by some code in the script, whether or not that's followed
}

// Finds which of a call's arguments is for the parameter at this position.
pub fn Script.argument_for(self, parameter: Parameter, at: Size, arguments: [Argument]) -> Int? {
  if parameter.is_positional and at < arguments.size and arguments[at].keyword is none { return at }
  arguments.find_where(each => each.keyword == @variables[parameter.target.variable].name)
}

// A place where a variable is given a value.
pub data Target { variable: VariableId, line: Int }

pub type Pattern =
  | single(Target)
  | several(List<Pattern>)
  | rest(Pattern)  // as in `first, *rest = counts`

pub type Statement =
  | assign(Assignment)
  | check(Size, Expression)  // a requirement's position in the Script, and its count
  | evaluate(Expression)
  | overwrite(Key)  // a write or a `del` that isn't followed
  | branch(Branch)
  | repeat(Loop)
  | cleaned_up(List<Statement>)  // A jump out of this block runs code that isn't followed.
  | leave(Expression)            // return
  | stop                         // raise
  | break_loop
  | continue_loop

pub data Assignment {
  patterns: List<Pattern>,
  value: Expression,
  span: Span?,            // that of the statement, if the script has it as a plain `=`
  in_place: Key? = none,  // what a `+=` or the like may change, if it isn't of a number
}

// Returns its target if it's a plain `=` to just one, as a line that's suggested is.
pub fn Assignment.plain_target(self) -> Target? {
  if @span is not none and @patterns is [:single(target)] { target } else { none }
}

// With no test, the script may take `yes`, or give up on it at any point and take `no`.
pub data Branch { test: Expression?, yes: List<Statement>, no: List<Statement> }

pub data Loop {
  header: Header,
  body: List<Statement>,
  otherwise: List<Statement>,
  changed: List<VariableId>,
  line: Int,
  yields: Bool,  // It's in a generator, which may be left at a `yield` in it for good.
}

pub type Header = as_long_as(Expression) | over(Pattern, Expression)

// The bytes of the script's text that hold an expression. It's empty if that isn't in its code.
pub data Span { start: Size, end: Size }

pub fn Script.code(self, span: Span) -> Str { @text[span.start..span.end] }

pub fn Script.one_line(self, expression: Expression) -> Text {
  @code(expression.span).words().list().join(" ")
}

pub data Expression {
  form: Form,
  line: Int,
  span: Span,
  hint: Hint = :plain,
  sort: Sort = :number,  // what it shows by itself, whatever its variables and followed calls give
  detail: Box<Detail>? = none,  // only ever from `parse_in_detail`
  is_in_comment: Bool = false,  // It's a part of the count that a requirement names.
}

// What the script shows that a value may be. Each covers those before it.
pub type Sort =
  | number   // or anything that's merely unknown
  | nothing  // `None`
  | other    // a list, a dictionary, text and so on

pub fn Sort.either(self, other: Sort) -> Sort {
  if Int(self) < Int(other) { other } else { self }
}

// What a form leaves out about the way that it's written. Every script has these.
pub type Hint =
  | plain
  | float(F64)                   // a number that's written with a point or an exponent
  | shift                        // `>>` or `<<`, which is only for ints
  | same_sort                    // `:=`, `|` or `&`, which gives the sort of value that it's given
  | none_test(VariableId, Bool)  // as in `v is None`, with its answer if the variable is `None`

// What a form leaves out that only a size's run needs.
pub type Detail =
  | truth(Bool)                // `True` or `False`
  | path(Text)                 // a name, a field or an item, as in `size.chest`
  | comparisons(Chain)         // as in `a < b <= c` or `a in b`
  | closure(List<VariableId>)  // a lambda or a generator, and the variables that it reads

pub data Comparison { operation: Operation, is_negated: Bool }

// A chain's form only says that any of its operands may be evaluated. If it may change a field or
// an item, an `unseen` comes before them, and another is around each.
pub data Chain { comparisons: List<Comparison>, may_change_slots: Bool }

// Finds an operand of the expression that has this chain, without any `unseen` around it.
pub fn Chain.operand(self, expression: Expression, at: Size) -> read Expression {
  listed = expression.operands()[1].operands()
  if @may_change_slots { listed[at + 1].operands()[0] } else { listed[at] }
}

pub fn Expression.operands(self) -> [Expression] {
  if @form is :apply(_, operands) { operands } else { [] }
}

pub type Form =
  | number(Int)
  | variable(VariableId)
  | apply(Operation, List<Expression>)
  | call(FunctionId, List<Argument>)

pub data Argument { keyword: Text?, value: Expression }

pub type Operation =
  | add
  | subtract
  | multiply
  | divide
  | floor_divide
  | remainder
  | divide_with_remainder
  | equal
  | less
  | greater
  | member  // `in`, which is only in a Comparison
  | negate
  | both
  | either
  | choose  // the test, and then the two values
  | round   // With `ndigits` as a second operand, its result isn't followed.
  | floor
  | ceil
  | truncate
  | absolute
  | least     // min
  | greatest  // max
  | length
  | range
  | tuple
  | other       // anything whose result isn't followed
  | unseen      // the same, and it then runs code that isn't followed
  | earlier     // one of the values that the assigned variable has had, as after an exception
  | definition  // a function or a class

// A tuple with this many values in it isn't followed. One that holds another twice over could
// double at each step.
pub const max_tuple_size = 1000

pub data Refusal { line: Int?, reason: Text }

pub port Python {
  // Follows a file's `# coding` comment, and gives each line a plain newline.
  decode(source: [u8]) readonly -> Text fails Refusal

  // The script is only parsed, and never run. It has no details and no flows.
  parse(text: Str) readonly -> Script fails Refusal

  // The same script, with the details and flows that only a size's run needs. They take time.
  parse_in_detail(text: Str) readonly -> Script fails Refusal
}
