// Finds the numbers that the names in a requirement stand for. A script that has such names is
// followed once just for that, so its checks are then made as if the numbers had been typed.
part of tracer

// What a requirement's words ask for, with a multiple for each rule.
data Demands { wording: Wording, multiples: List<Multiple> = [] }

// One time that a requirement with names was reached, and what each of them held, if that's known.
data Sighting {
  requirement: Size,
  held: Map<Text, Count>,
  first_entry: EntryId,  // Each of its rules has one, in order.
}

const only_names = "A rule takes numbers and variables' names, but no fields, items or arithmetic"

fn read_requirements(script: Script) -> List<Demands> {
  // No requirement is passed over, nor any of its rules.
  claim if succeeds {
    result.size == script.requirements.size
      and every demands in result { demands.multiples.size == demands.wording.rules.size > 0 }
  }

  unsettled = script.requirements.map(written => Demands { wording: read_wording(written) })
  var scout = Tracer(script, unsettled), once: Constants = Map()
  if unsettled.any(each => not each.wording.names().is_empty()) {
    scout.run_script()
    once = constants.find(script)
  }

  List.filled_by(unsettled.size, id => {
    (written, words) = (script.requirements[id], unsettled[id].wording)
    var numbers: Numbers = Map()
    for name in words.names() { numbers[name] = scout.number_for(id, name, once) }
    Demands {
      wording: words,
      multiples: words.rules.map(rule => multiple_for(rule, numbers, written)),
    }
  })
}

fn read_wording(written: Requirement) -> Wording {
  claim if succeeds { result.rules.size > 0 }

  wording.parse(written.wording, written.mentions.map(mention => copy mention.word)) catch e {
    may_be_arithmetic = e is :unknown_words and not written.mentions.is_empty()
    fail refusal(
      written,
      if may_be_arithmetic {
        "{e.message}, and not '{written.wording}'. {only_names}"
      } else {
        e.message
      },
    )
  }
}

fn refusal(written: Requirement, reason: Str) -> Refusal { Refusal { line: written.line, reason } }

fn multiple_for(rule: Rule, numbers: Numbers, written: Requirement) -> Multiple {
  claim if succeeds { rule.multiple(numbers) == result }

  if rule.multiple(numbers) is some(multiple) { return multiple }
  :name(name) = rule.of else panic("a number that's typed is checked as it's read")
  number = numbers.get(name) else panic("each name was given a number")
  fail refusal(written, "'{name}' is {number}, but {wording.BadWording.out_of_range.message}")
}

fn Tracer.sight_names(edit self, id: Size) {
  var held = Map<Text, Count>()
  names = @requirements[id].wording.names()
  if names.is_empty() { return }
  for name in names {
    variable = @script.requirements[id].variable_named(name) else continue
    if @script.variables[variable].is_volatile { continue }
    if @state.values.get(variable) is some(:count(count)) { held[name] = count }
  }

  @sightings.push(Sighting { requirement: id, held, first_entry: @ledger.next_id() })
}

fn Tracer.number_for(self, id: Size, name: Str, once: Constants) -> Int {
  // It's a variable's name, and has this same number each time that the requirement is reached.
  claim if succeeds {
    @script.requirements[id].variable_named(name) is not none and every sighting in @sightings {
      if sighting.requirement == id { @number_at(sighting, name, once) == result }
    }
  }

  written = @script.requirements[id]
  variable = written.variable_named(name) else {
    hint = if name.bytes.any(byte => "./[*%".has(byte)) { ". {only_names}" } else { "" }
    fail refusal(written, "the script has no variable named '{name}' here{hint}")
  }

  own = @sightings.filter(each => each.requirement == id)
  seen = own.map(each => @number_at(each, name, once))
  numbers = if seen.is_empty() { [@lasting_number(variable, once)] } else { seen }
  if numbers.has(none) {
    fail refusal(written, "'{name}' {why_unusable(once.get(variable))}")
  }

  first = numbers[0] else panic("none was ruled out")
  if numbers.first_where(number => number != first) is some(some(other)) {
    fail refusal(written, "'{name}' has more than one number here, such as {first} and {other}")
  }

  first
}

fn Tracer.number_at(self, sighting: Sighting, name: Str, once: Constants) -> Int? {
  variable = try @script.requirements[sighting.requirement].variable_named(name)
  sighting.held.get(name)?.as_constant() else @lasting_number(variable, once)
}

// The only number that a variable is ever given, which also serves before that or in dead code.
fn Tracer.lasting_number(self, variable: VariableId, once: Constants) -> Int? {
  if once.get(variable) is some(:whole(number)) { return (try number.as_whole()).to_int() }
  some(:count(count)) = @constants.get(variable) else return none
  count.as_constant()
}

fn why_unusable(constant: read Constant?) -> Text {
  match constant {
    some(:whole(number)) => "is {number}, which is too large"
    some(:fraction(number)) => "is {number}, which isn't a whole number"
    some(:measurement(line)) => "is taken as a measurement, which can be anything. "
      + "If it's the same in every size, put '# fixed' on line {line}"
    none => "isn't known to be the same whole number in every size. "
      + "It may come from a measurement, or from code that isn't followed"
  }
}

// A check keeps the numbers that the script gives its names, even while a place is freed. This
// notes what it would ask if the names followed that place instead.
fn Tracer.note_moved_rules(edit self) {
  if @sightings.is_empty() { return }
  once = constants.find(@script, @freeing)
  for sighting in copy @sightings {
    words = copy @requirements[sighting.requirement].wording
    var numbers: Numbers = Map()
    for name in words.names() {
      if @number_at(sighting, name, once) is some(number) { numbers[name] = number }
    }

    for at, rule in words.rules {
      Entry { check, visit, .. } = copy @ledger.entry(sighting.first_entry + EntryId(at))
      if rule.multiple(numbers) == visit.fits.multiple { continue }
      of = @sum_for(rule.of, numbers, sighting)
      extra = @sum_for(rule.extra, numbers, sighting)
      fact = moved_fact(visit.fits, of, extra, rule.is_minus, edit @algebra)
      @moved[(check, visit)] = fact
    }
  }
}

// A fact's multiple has to be fixed. Taking off the extra and some number of repeats leaves 0,
// which is a multiple of anything, so this asks no more than the rule does.
fn moved_fact(fits: Fact, of: Sum, extra: Sum, is_minus: Bool, edit algebra: Algebra) -> Fact {
  repeats = algebra.product(of, algebra.any_sum())
  without_extra = algebra.add_scaled(fits.sum, if is_minus { 1 } else { -1 }, extra)
  Fact {
    sum: algebra.add_scaled(without_extra, -1, repeats),
    multiple: Multiple { of: fits.multiple.of },
  }
}

fn Tracer.sum_for(edit self, amount: Amount, numbers: Numbers, sighting: Sighting) -> Sum {
  if amount.value(numbers) is some(n) and Small.of(n) is some(small) { return constant(small) }
  if amount is :name(name) and sighting.held.get(name) is some(count) { return count.sum }
  @algebra.any_sum()
}
