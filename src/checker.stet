// Checks a model: builds its state graph, solves it and judges its claims.
import ./explorer { StateSpace }
import ./model { Claim, Model }
import ./solver { Analysis }
import ./verdict { Verdict, judge }

pub data Study { space: StateSpace, analysis: Analysis }
pub data Findings { model: Model, study: Study }

pub fn check(take model: Model, max_sweeps: Size) -> Findings {
  space = explorer.explore(model)
  analysis = solver.analyze(space.mdp, max_sweeps)
  Findings { model, study: Study { space, analysis } }
}

pub fn Findings.verdict_on(self, asked: Claim) -> Verdict {
  judge(@study.analysis.worst.risk, asked.threshold)
}

pub fn Findings.overall(self) -> Verdict {
  // A model passes only if every claim does, and one failure isn't hidden by anything else.
  claim (result == :passed) == @model.claims.all(each => @verdict_on(each) == :passed)
  claim (result == :failed) == @model.claims.any(each => @verdict_on(each) == :failed)

  verdicts = @model.claims.map(each => @verdict_on(each))
  if verdicts.has(:failed) { return :failed }
  if verdicts.has(:undecided) { :undecided } else { :passed }
}
