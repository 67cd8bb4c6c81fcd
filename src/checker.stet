// Checks a model: builds and solves a state graph for each policy, and judges the claims.
import ./explorer { StateSpace }
import ./model { Claim, Model, Policy }
import ./solver { Analysis }
import ./verdict { Verdict, judge }

pub data Study { policy: Policy, space: StateSpace, analysis: Analysis }

// There's a study for each of the model's policies, in the same order.
pub data Findings { model: Model, studies: List<Study> }

pub fn check(take model: Model, max_sweeps: Size) -> Findings {
  studies = model.policies.map(policy => {
    space = explorer.explore(model, policy)
    analysis = solver.analyze(space.mdp, max_sweeps)
    Study { policy, space, analysis }
  })

  Findings { model, studies }
}

pub fn Findings.verdict_on(self, asked: Claim) -> Verdict {
  judge(@studies[asked.policy].analysis.worst.risk, asked.threshold)
}

pub fn Findings.overall(self) -> Verdict {
  // A model passes only if every claim does, and one failure isn't hidden by anything else.
  claim (result == :passed) == @model.claims.all(each => @verdict_on(each) == :passed)
  claim (result == :failed) == @model.claims.any(each => @verdict_on(each) == :failed)

  verdicts = @model.claims.map(each => @verdict_on(each))
  if verdicts.has(:failed) { return :failed }
  if verdicts.has(:undecided) { :undecided } else { :passed }
}
