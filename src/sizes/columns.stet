// Gives variables their values, and puts a size's numbers in their places.
part of runner

fn find_column(columns: [Text], name: Str) -> Size? {
  columns.find_where(column => chart.is_same_name(column, name))
}

// Takes a number that's written in the script as the verdicts do. `usual` is its role if neither a
// comment nor its name gives one.
fn Runner.named(edit self, target: Target, value: Value, usual: Role) -> Value {
  @naming.note_mark(target)
  if value.content is :tuple(_) or value.origin is not :written | :fixed { return value }
  is_written = value.origin is :written

  // A fraction is never fixed.
  if value.number() is some(n) and n.as_whole() is none {
    return value.with_origin(if is_written { :given } else { :derived })
  }

  role: Role = @role(target) else if is_written { usual } else { :fixed }
  value.with_origin(if role is :fixed { :fixed } else { :given })
}

fn Runner.role(edit self, target: Target) -> Role? {
  if not @roles.has(target) { @roles[target] = @naming.of(target) }
  @roles.get(target) else panic("it was just added")
}

fn Runner.bind(edit self, target: Target, take value: Value) {
  variable = target.variable
  if @course.column_of[variable] is some(column) { value = @placed(column, value) }
  if @script.variables[variable].slot is none { @state.values[variable] = value }
}

// What a column's name has, when it's given this value.
fn Runner.placed(edit self, column: Size, take value: Value) -> Value {
  is_replaced = value.origin is :given or value.origin == :column(column)
  if value.content is :tuple(_) or not is_replaced { return value }

  @found.placed.add(column)
  content: values.Content = if @size is some(size) { :number(size[column]) } else { :unknown }
  Value { content, origin: :column(column) }
}

fn Runner.look_up(edit self, variable: VariableId) -> Value {
  if @script.variables[variable].is_volatile or @script.variables[variable].slot is not none {
    return unknown()
  }

  if @state.values.get(variable) is some(value) { return value }
  if @course.column_of[variable] is some(column) { @placed(column, unknown()) } else { unknown() }
}

// Reads a name that's never assigned, or a field or an item that isn't followed.
fn Runner.read_path(edit self, path: Str, take value: Value) -> Value {
  column = find_column(@course.columns, path) else return value
  is_assigned = not is_plain_name(path) and @course.column_of.has(column)
  if is_assigned { value } else { @placed(column, value) }
}

fn is_plain_name(path: Str) -> Bool { not path.has('.') and not path.has('[') }
