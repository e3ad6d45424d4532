// A script, with a verdict on each of its checks.
import ./arithmetic/unknowns
import ./checks { Check, Verdict }
import ./script/syntax { Python, Script, Target }
import ./tracing/tracer { Trace }

pub data Analysis { script: Script, traced: Trace, verdicts: Map<Check, Verdict> }

pub fn Analysis.of(source: [u8]) -> Analysis {
  script = Python.parse(source)
  traced = tracer.follow(script)
  var verdicts = Map<Check, Verdict>()
  for check, visits in traced.visits {
    verdicts[check] = checks.verdict(visits, traced.definitions)
  }

  Analysis { script, traced, verdicts }
}

pub fn Analysis.is_guaranteed(self, check: Check) -> Bool { @verdicts.get(check) == :guaranteed }

pub fn Analysis.is_problem(self, check: Check) -> Bool {
  @verdicts.has(check) and not @is_guaranteed(check)
}

pub fn Analysis.problems(self) -> List<Check> {
  @verdicts.keys().filter(check => @is_problem(check))
}

// The places whose counts may have a part in some problem, the likeliest first.
pub fn Analysis.suspects(self) -> List<Target> {
  var involved = Set<Size>()
  for check, visits in @traced.visits {
    if @is_guaranteed(check) { continue }
    involved.extend(unknowns.behind(visits.map(visit => visit.fits), @traced.definitions))
  }

  if @problems().is_empty() { return [] }
  varying = @traced.counts.filter((_, used) => used.has_any(involved))
  fixed = @traced.counts.filter((_, used) => used.is_empty())
  varying.keys() + fixed.keys()
}
