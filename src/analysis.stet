// A script, with a verdict on each of its checks.
import ./checks { Check, Verdict }
import ./script/syntax { Python, Script }
import ./tracing/tracer { Trace }

pub data Analysis { script: Script, traced: Trace, verdicts: Map<Check, Verdict> }

pub fn Analysis.of(source: [u8]) -> Analysis {
  script = Python.parse(source)
  traced = tracer.follow(script)
  var verdicts = Map<Check, Verdict>()
  for check, visits in traced.visits {
    verdicts[check] = checks.verdict(visits, traced.definitions)
  }

  Analysis { script, traced, verdicts }
}

pub fn Analysis.is_guaranteed(self, check: Check) -> Bool { @verdicts.get(check) == :guaranteed }

pub fn Analysis.problems(self) -> List<Check> {
  @verdicts.keys().filter(check => not @is_guaranteed(check))
}
