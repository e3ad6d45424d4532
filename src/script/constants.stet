// Works out the variables that are assigned in just one place, from numbers and other such
// variables. That needs no route to the assignment, and it's exact where remainders alone aren't,
// as with `max(RIB, CABLE)`.
import /src/sizes/numbers { Number }
import /src/sizes/values { Value }
import ./roles { Roles }
import ./syntax { Expression, Pattern, Script, Statement, Target, VariableId }

pub type Constant =
  | whole(Number)
  | fraction(Number)
  | measurement(Int)  // It's only one size's number, written on this line.

pub type Constants = Map<VariableId, Constant>

data Reader { script: read Script, freeing: Target?, naming: Roles, found: Constants = Map() }

// With `freeing`, that place's number is left out, and so is all that's worked out from it.
pub fn find(script: Script, freeing: Target? = none) -> Constants {
  var reader = Reader { script, freeing, naming: Roles(script) }
  reader.read_block(script.body)
  for function in script.functions { reader.read_block(function.body) }
  reader.found
}

fn Reader.read_block(edit self, block: [Statement]) {
  for statement in block {
    match statement {
      :assign(assignment) => {
        value = @evaluate(assignment.value)
        for pattern in assignment.patterns { @unpack(pattern, value) }
      }
      :branch(branch) => {
        @read_block(branch.yes)
        @read_block(branch.no)
      }
      :repeat(repeated) => {
        @read_block(repeated.body)
        @read_block(repeated.otherwise)
      }
      :cleaned_up(inner) => @read_block(inner)
      :check(_, _)
        | :evaluate(_)
        | :overwrite(_)
        | :leave(_)
        | :stop
        | :break_loop
        | :continue_loop => {}
    }
  }
}

fn Reader.unpack(edit self, pattern: Pattern, value: Value) {
  match (pattern, value.content) {
    (:several(parts), :tuple(items)) if parts.size == items.size => {
      for at, part in parts { @unpack(part, items[at]) }
    }
    (:single(target), :number(number)) => {
      if not @script.variables[target.variable].is_bound_once or target == @freeing { return }

      // No measurement is followed here, so even a rounded count is from fixed numbers.
      role = roles.choose(@naming.of(target), value.source() else :fixed, :assignment)
      @found[target.variable] = if number.as_whole() is none {
        :fraction(number)
      } else if role is :measurement {
        :measurement(target.line)
      } else {
        :whole(number)
      }
    }
    else => {}
  }
}

fn Reader.evaluate(self, expression: Expression) -> Value {
  match (expression.form, expression.hint) {
    (_, :float(x)) => Value { content: :number(:float(x)), origin: :written }
    (:number(n), _) => Value { content: :number(Number.of(n)), origin: :written }
    (:variable(variable), _) => {
      some(:whole(number)) = @found.get(variable) else return values.unknown()
      Value { content: :number(number), origin: :fixed }
    }
    (:call(_, _) | :apply(:choose | :both | :either, _), _) => values.unknown()
    (:apply(operation, operands), hint) => {
      parts = operands.map(operand => @evaluate(operand))

      // What isn't known may be the `ndigits` of a `round`.
      if operation is :round and parts.any(part => part.number() is none) {
        return values.unknown()
      }

      values.apply(operation, hint, parts) else values.unknown()
    }
  }
}
