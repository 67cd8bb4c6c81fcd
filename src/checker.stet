// Checks a model: builds and solves a state graph for each policy and each deadline, and judges the
// claims.
import ./audit { Solution }
import ./bounds { certainty }
import ./explorer { StateSpace }
import ./iteration { Extreme }
import ./mdp { Strategy, can_always_end, count_on_the_road, start }
import ./meaning { is_graph_of }
import ./model { Claim, Deadline, Model, Topic, are_topics_of }
import ./solver { Analysis, is_analysis_of }
import ./state_limit { StateCount }
import ./truth { Exact, is_chance_of, part_at }
import ./verdict { Ratio, Verdict, judge, meets, pass_covers_lower_risks, verdict_never_misleads }

pub data Study { topic: Topic, space: StateSpace, analysis: Analysis }

// As a planner sees it, whatever the chance is of.
pub table Case | label: Str {
  best         | "Best"
  worst        | "Worst"
}

pub fn Study.solution(self, case: Case) -> read Solution {
  // The worst case is the highest chance of being stranded, or the lowest of being on time. The
  // best case is the other one.
  spec best = if @topic.deadline is none { @analysis.lowest } else { @analysis.highest }
  spec worst = if @topic.deadline is none { @analysis.highest } else { @analysis.lowest }
  claim result == if case == :best { best } else { worst }

  @analysis.solution(extreme_for(case, @topic.deadline))
}

table extreme_for(case: Case, deadline: Deadline?) -> Extreme {
  :best  | none    => :lowest
  :worst | none    => :highest
  :best  | some(_) => :highest
  :worst | some(_) => :lowest
}

pub type Findings {
  pub readonly model: Model,
  pub readonly studies: List<Study>,
  topics: Set<Topic>,
}
  // There's a study for each of the model's topics, in the same order.
  claim are_topics_of(@topics, @model) and @studies.size == @topics.size
  claim every index, study in @studies { is_study_of(study, @model, @topics.key_at(index)) }

  // If the model says where a trip arrives, no policy leaves a truck with no way to end its trip.
  claim if @model.arrived_when.size > 0 {
    every study in @studies { can_always_end(study.space.mdp.nodes) }
  }

// The study has this topic's graph, and that graph's analysis.
spec fn is_study_of(study: Study, model: Model, topic: Topic) -> Bool {
  study.topic == topic
    and is_space_of(study.space, model, topic)
    and if topic.deadline is none {
      is_analysis_of(study.analysis, study.space.mdp.nodes, :stranded)
    } else {
      is_analysis_of(study.analysis, study.space.mdp.nodes, :arrived)
    }
}

spec fn is_space_of(space: StateSpace, model: Model, topic: Topic) -> Bool {
  model.policies.get(topic.policy) is some(policy)
    and is_graph_of(space.mdp.nodes, space.states, model.with_clock(topic.deadline), policy)
}

spec fn total_on_the_road(spaces: [StateSpace]) -> Int {
  spaces.sum(space => space.mdp.nodes.count(node => node.choices.size > 0))
}

pub fn check(take model: Model, max_sweeps: Size, max_states: StateCount) -> Findings {
  claim if succeeds { identical(result.model, old model) }

  // The limit covers the graphs of all the topics together.
  claim if succeeds {
    total_on_the_road(result.studies.map(study => study.space)) <= max_states
  }

  // Solving can be slow, so it waits until no graph can be refused.
  topics = model.topics()
  var spaces = List<StateSpace>(), state_count = 0
  for done, topic in topics.keys() {
    invariant spaces.size == done
      and every index, space in spaces { is_space_of(space, model, topics.key_at(index)) }

    invariant if model.arrived_when.size > 0 {
      every space in spaces { can_always_end(space.mdp.nodes) }
    }

    invariant state_count == total_on_the_road(spaces)

    policy = model.policies[topic.policy]
    space = explorer.explore(model.with_clock(topic.deadline), policy, max_states, state_count)
    state_count += count_on_the_road(space.mdp.nodes)
    spaces.push(space)
  }

  spec explored = spaces
  var studies = List<Study>()
  for index, space in take spaces {
    // Each study holds the graph that was explored for it.
    invariant identical(studies.map(study => study.space), explored[..index])
    invariant every at, study in studies { is_study_of(study, model, topics.key_at(at)) }

    topic = topics.key_at(index)
    analysis = solver.analyze(space.mdp, topic.fate(), max_sweeps)
    study = Study { topic, space, analysis }
    prove is_study_of(study, model, topic)
    studies.push(study)
  }

  // Solving leaves the graphs as they were counted.
  prove total_on_the_road(studies.map(study => study.space)) == total_on_the_road(explored)
  Findings { model, studies, topics }
}

pub fn Findings.study_of(self, topic: Topic) -> read Study {
  @studies[@topics.position(topic) else panic("each claim's topic has a study")]
}

pub fn Findings.verdict_on(self, asked: Claim) -> Verdict {
  // The verdict comes from the worst case, in the graph of the claim's policy and deadline.
  claim any study in @studies {
    is_study_of(study, @model, asked.topic)
      and result == asked.verdict_given(study.solution(:worst).chance)
  }

  asked.verdict_given(@study_of(asked.topic).solution(:worst).chance)
}

// If a claim on stranding passes, no driver under its policy breaks its threshold. If it fails, the
// worst case's driver does.
pub proof fn verdict_holds_for_drivers(
  findings: Findings,
  asked: Claim,
  driver: Strategy,
  exact: Exact,
) {
  require findings.topics.has(asked.topic), asked.topic.deadline is none
  require is_chance_of(exact, findings.study_of(asked.topic).space.mdp.nodes, :stranded, driver)

  spec worst = findings.study_of(asked.topic).solution(:worst)
  spec risk = Ratio { part: part_at(exact, start), whole: exact.whole * certainty }
  claim if findings.verdict_on(asked) == :passed { meets(risk, asked.threshold) }
  claim if findings.verdict_on(asked) == :failed and driver == worst.strategy {
    not meets(risk, asked.threshold)
  }

  pass_covers_lower_risks(risk, worst.chance, asked.threshold)
  if driver == worst.strategy { verdict_never_misleads(risk, worst.chance, asked.threshold) }
}

// The same for a claim with a deadline, whose risk is that of anything but being on time. Its graph
// has the time in each state, so these drivers may decide by the clock.
pub proof fn deadline_verdict_holds_for_drivers(
  findings: Findings,
  asked: Claim,
  driver: Strategy,
  on_time: Exact,
) {
  require findings.topics.has(asked.topic), asked.topic.deadline is not none
  require is_chance_of(on_time, findings.study_of(asked.topic).space.mdp.nodes, :arrived, driver)

  spec worst = findings.study_of(asked.topic).solution(:worst)
  spec whole = on_time.whole * certainty
  spec risk = Ratio { part: whole - part_at(on_time, start), whole }
  claim if findings.verdict_on(asked) == :passed { meets(risk, asked.threshold) }
  claim if findings.verdict_on(asked) == :failed and driver == worst.strategy {
    not meets(risk, asked.threshold)
  }

  pass_covers_lower_risks(risk, worst.chance.complement(), asked.threshold)
  if driver == worst.strategy {
    verdict_never_misleads(risk, worst.chance.complement(), asked.threshold)
  }
}

pub fn Findings.overall(self) -> Verdict {
  // A model passes only if every claim does, and one failure isn't hidden by anything else.
  claim (result == :passed) == @model.claims.all(each => @verdict_on(each) == :passed)
  claim (result == :failed) == @model.claims.any(each => @verdict_on(each) == :failed)

  verdicts = @model.claims.map(each => @verdict_on(each))
  if verdicts.has(:failed) { return :failed }
  if verdicts.has(:undecided) { :undecided } else { :passed }
}
