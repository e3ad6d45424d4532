// Says where the checks are, so that a run with one size's numbers meets the very ones that have
// verdicts. One division may be several checks, or none, depending on how it's come to.
part of tracer

pub data Outline {
  requirements: List<List<Check>>,        // the checks of each of the script's requirements
  divisions: Map<Route, List<Division>>,  // leaving out the times when a remainder is kept
  entry_points: List<FunctionId>,         // the functions that may be called from out of sight
}

// The calls that are under way, outermost first, and then the division itself.
pub type Route = List<Span>

// A round of the loop that goes over the code at `source`.
pub data Round { source: Span, index: Size }

// It has a round for each loop around it that was stepped through.
pub data Division { check: Check, rounds: List<Round> }

pub fn outline(script: Script) -> Outline {
  var tracer = Tracer(script, read_requirements(script))
  tracer.run_script()
  Outline {
    requirements: List.filled_by(tracer.requirements.size, id => {
      tracer.requirements[id].multiples.map(multiple => tracer.check_for(id, multiple))
    }),
    divisions: tracer.ledger.divisions_by_route(),
    entry_points: tracer.functions.entry_points.keys().filter(id => {
      script.functions[id].has_unseen_callers or tracer.functions.uncalled.has(id)
    }),
  }
}
