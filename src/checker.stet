// Checks a model: builds and solves a state graph for each policy, and judges the claims.
import ./bounds { certainty }
import ./explorer { StateCount, StateSpace }
import ./mdp { Strategy, can_always_end, count_on_the_road, start }
import ./meaning { is_graph_of }
import ./model { Claim, Model, Policy }
import ./solver { Analysis, is_analysis_of }
import ./truth { Exact, is_risk_of, part_at }
import ./verdict { Ratio, Verdict, judge, meets, pass_covers_lower_risks, verdict_never_misleads }

pub data Study { policy: Policy, space: StateSpace, analysis: Analysis }

pub type Findings { pub readonly model: Model, pub readonly studies: List<Study> }
  // There's a study for each of the model's policies, in the same order.
  claim @studies.size == @model.policies.size
  claim every index, study in @studies { is_study_of(study, @model, @model.policies[index]) }

  // If the model says where a trip arrives, no policy leaves a truck with no way to end its trip.
  claim if @model.arrived_when.size > 0 {
    every study in @studies { can_always_end(study.space.mdp.nodes) }
  }

// The study has this policy's graph, and that graph's analysis.
spec fn is_study_of(study: Study, model: Model, policy: Policy) -> Bool {
  identical(study.policy, policy)
    and is_graph_of(study.space.mdp.nodes, study.space.states, model, policy)
    and is_analysis_of(study.analysis, study.space.mdp.nodes)
}

spec fn total_on_the_road(spaces: [StateSpace]) -> Int {
  spaces.sum(space => space.mdp.nodes.count(node => node.choices.size > 0))
}

pub fn check(take model: Model, max_sweeps: Size, max_states: StateCount) -> Findings {
  claim if succeeds { identical(result.model, old model) }

  // The limit covers the graphs of all the policies together.
  claim if succeeds {
    total_on_the_road(result.studies.map(study => study.space)) <= max_states
  }

  // Solving can be slow, so it waits until no policy's graph can be refused.
  var spaces = List<StateSpace>(), state_count = 0
  for done, policy in model.policies {
    invariant spaces.size == done and every index, space in spaces {
      is_graph_of(space.mdp.nodes, space.states, model, model.policies[index])
    }

    invariant state_count == total_on_the_road(spaces)

    space = explorer.explore(model, policy, max_states, state_count)
    state_count += count_on_the_road(space.mdp.nodes)
    spaces.push(space)
  }

  spec explored = spaces
  var studies = List<Study>()
  for index, space in take spaces {
    invariant identical(studies.map(study => study.space), explored[..index])
    invariant every at, study in studies { is_study_of(study, model, model.policies[at]) }

    analysis = solver.analyze(space.mdp, max_sweeps)
    studies.push(Study { policy: model.policies[index], space, analysis })
  }

  // Solving leaves the graphs as they were counted.
  prove total_on_the_road(studies.map(study => study.space)) == total_on_the_road(explored)
  Findings { model, studies }
}

pub fn Findings.verdict_on(self, asked: Claim) -> Verdict {
  // The verdict comes from the worst case, in the graph of the policy that the claim names.
  claim any study in @studies {
    is_study_of(study, @model, @model.policies[asked.policy])
      and result == judge(study.analysis.worst.chance, asked.threshold)
  }

  judge(@studies[asked.policy].analysis.worst.chance, asked.threshold)
}

// If a claim passes, no driver under its policy breaks its threshold. If it fails, the worst case's
// driver does.
pub proof fn verdict_holds_for_drivers(
  findings: Findings,
  asked: Claim,
  driver: Strategy,
  exact: Exact,
) {
  require asked.policy < findings.studies.size
  require is_risk_of(exact, findings.studies[asked.policy].space.mdp.nodes, driver)

  spec worst = findings.studies[asked.policy].analysis.worst
  spec risk = Ratio { part: part_at(exact, start), whole: exact.whole * certainty }
  claim if findings.verdict_on(asked) == :passed { meets(risk, asked.threshold) }
  claim if findings.verdict_on(asked) == :failed and driver == worst.strategy {
    not meets(risk, asked.threshold)
  }

  pass_covers_lower_risks(risk, worst.chance, asked.threshold)
  if driver == worst.strategy { verdict_never_misleads(risk, worst.chance, asked.threshold) }
}

pub fn Findings.overall(self) -> Verdict {
  // A model passes only if every claim does, and one failure isn't hidden by anything else.
  claim (result == :passed) == @model.claims.all(each => @verdict_on(each) == :passed)
  claim (result == :failed) == @model.claims.any(each => @verdict_on(each) == :failed)

  verdicts = @model.claims.map(each => @verdict_on(each))
  if verdicts.has(:failed) { return :failed }
  if verdicts.has(:undecided) { :undecided } else { :passed }
}
