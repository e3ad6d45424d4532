// A script, with a verdict on each of its checks.
import ./arithmetic/sums { Values }
import ./arithmetic/unknowns
import ./checks { Check, Verdict }
import ./script/syntax { Python, Script, Target }
import ./tracing/tracer { Promise, Trace }

pub type Analysis {
  pub readonly script: Script,
  pub readonly traced: Trace,
  pub readonly verdicts: Map<Check, Verdict>,
}
  // Each check that was traced has a verdict, which is true of every visit to it.
  claim every check, visits in @traced.visits {
    @verdicts.get(check) is some(verdict) and verdict.is_true_of(visits, @traced.definitions)
  }

  claim every check, _ in @verdicts { @traced.visits.has(check) }

pub fn Analysis.of(source: Str, promises: [Promise] = []) -> Analysis {
  claim if succeeds {
    any Python.parse(parsed) returned script {
      parsed == source and identical(script, result.script)
    }
  }

  claim if succeeds {
    any tracer.follow(script, freeing, promised) returned traced {
      identical(script, result.script)
        and freeing is none
        and promised == promises
        and identical(traced, result.traced)
    }
  }

  claim if succeeds {
    every check, visits in result.traced.visits {
      result.verdicts.get(check) == checks.verdict(visits, result.traced.definitions)
    }
  }

  script = Python.parse(source)
  traced = tracer.follow(script, promises: promises)
  var verdicts = Map<Check, Verdict>()
  for check, visits in traced.visits {
    verdicts[check] = checks.verdict(visits, traced.definitions)
  }

  Analysis { script, traced, verdicts }
}

// Whatever the measurements round to, the check is met each time that it's reached.
pub spec fn Analysis.always_meets(self, check: Check) -> Bool {
  @traced.visits.get(check) is some(visits) and every visit in visits {
    every values: Values {
      if visit.is_reached_by(values, @traced.definitions) { visit.is_met_by(values) }
    }
  }
}

pub fn Analysis.is_guaranteed(self, check: Check) -> Bool {
  claim if result { @always_meets(check) }

  @verdicts.get(check) == :guaranteed
}

pub fn Analysis.is_problem(self, check: Check) -> Bool {
  @verdicts.has(check) and not @is_guaranteed(check)
}

pub fn Analysis.problems(self) -> List<Check> {
  claim every check, _ in @traced.visits { result.has(check) or @always_meets(check) }
  claim every check in result { @verdicts.get(check) != :guaranteed }

  @verdicts.keys().filter(check => @is_problem(check))
}

// The places whose counts may have a part in some problem, the likeliest first.
pub fn Analysis.suspects(self) -> List<Target> {
  var involved = Set<Size>()
  for check, visits in @traced.visits {
    if @is_guaranteed(check) { continue }
    involved.extend(unknowns.behind(visits.map(visit => visit.fits), @traced.definitions))
  }

  if @problems().is_empty() { return [] }
  varying = @traced.counts.filter((_, used) => used.has_any(involved))
  fixed = @traced.counts.filter((_, used) => used.is_empty())
  varying.keys() + fixed.keys()
}
