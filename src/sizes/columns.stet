// Gives variables their values, and puts a size's numbers in their places.
part of runner

fn find_column(columns: [Text], name: Str) -> Size? {
  columns.find_where(column => chart.is_same_name(column, name))
}

// Takes a number that's written in the script as the verdicts do.
fn Runner.named(edit self, target: Target, value: Value, occasion: Occasion) -> Value {
  @naming.note_mark(target)
  source = value.source() else return value
  if value.content is :tuple(_) { return value }

  // A fraction is never fixed.
  if value.number() is some(n) and n.as_whole() is none {
    return value.with_origin(if source is :fixed { :derived } else { :given })
  }

  role = roles.choose(@role(target), source, occasion)
  value.with_origin(if role is :fixed { :fixed } else { :given })
}

fn Runner.role(edit self, target: Target) -> Role? {
  if not @roles.has(target) { @roles[target] = @naming.of(target) }
  @roles.get(target) else panic("it was just added")
}

fn Runner.bind(edit self, target: Target, take value: Value) {
  variable = target.variable
  value = @taken_by(variable, value)
  name = @script.variables[variable].name
  if is_plain_name(name) {
    @history.add(:assigned(variable), value)
  } else if value.origin.is_from_chart() {
    @history.add(:path(name), value.out_of_sight())
  }

  @store(variable, value)
}

// Leaves a variable with any of the values that it has had.
fn Runner.rewind(edit self, variable: VariableId) {
  _ = @state.slots.swap_remove(variable)
  if @history.get(:assigned(variable)) is some(held) { @store(variable, held) }
}

// What a variable has, when it's given this value.
fn Runner.taken_by(edit self, variable: VariableId, take value: Value) -> Value {
  value = @with_passed(variable, value)
  if @course.column_of[variable] is some(column) { @placed(column, value) } else { value }
}

fn Runner.placed(edit self, column: Size, take value: Value) -> Value {
  is_replaced = value.origin is :given or value.origin == :column(column)
  if value.content is :tuple(_) or not is_replaced { return value }

  @found.placed.add(column)
  content: values.Content = if @size is some(size) { :number(size[column]) } else { :unknown }
  Value { content, origin: :column(column) }
}

fn Runner.look_up(edit self, variable: VariableId) -> Value {
  if @script.variables[variable].slot is some(slot) {
    if @state.slots.get(variable) is some(known) { return known }
    owner = @look_up(slot.owner)
    return @read_path(@script.variables[variable].name, owner.any_part())
  }

  is_volatile = @script.variables[variable].is_volatile
  var value = if not is_volatile and @state.values.get(variable) is some(known) {
    copy known
  } else if is_volatile or @is_out_of_scope(variable) {
    held = @history.get(:assigned(variable)) else return unknown()
    if is_volatile { held.out_of_sight() } else { held }
  } else {
    return @taken_by(variable, unknown())
  }

  if value.content is not :unknown { return value }
  if value.origin is :column(_) {
    @taken_by(variable, value)
  } else {
    @with_passed(variable, value)
  }
}

// Notes that code which isn't followed gives this to a variable.
fn Runner.pass(edit self, target: Target, value: Value) {
  if not @state.is_live { return }
  if @script.variables[target.variable].is_volatile {
    @bind(target, unknown(value.origin.either(:given)))
  } else if value.origin.is_from_chart() {
    @history.add(:passed(target.variable), value.out_of_sight())
  }
}

fn Runner.with_passed(edit self, variable: VariableId, take value: Value) -> Value {
  if value.content is :unknown and @history.get(:passed(variable)) is some(passed) {
    value.origin = value.origin.either(passed.origin)
  }

  value
}

// Reads a name that's never assigned, or a field or an item that isn't followed.
fn Runner.read_path(edit self, path: Str, take value: Value) -> Value {
  if @history.get(:path(path)) is some(stored) { value.origin = value.origin.either(stored.origin) }
  column = find_column(@course.columns, path) else return value
  is_assigned = not is_plain_name(path) and @course.column_of.has(column)
  if is_assigned { value } else { @placed(column, value) }
}

fn is_plain_name(path: Str) -> Bool { not path.has('.') and not path.has('[') }
