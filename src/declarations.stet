// Parses a model, one declaration at a time. README.md describes the language.
import ./expression { Condition }
import ./fraction { Fraction, Whole }
import ./mistake { Position }
import ./model {
  Action, Ban, Branch, Change, Claim, Deadline, Effect, Model, Policy, Topic, Variable,
  battery_name, free_choice,
}
import ./terms { Definition, Parser, Term }
import ./verdict { Subject, Threshold }

pub fn parse(text: Str) -> Model {
  // A deadline is only ever judged in a model that says where a trip arrives and what takes time.
  claim if succeeds and any asked in result.claims { asked.topic.deadline is not none } {
    result.arrived_when.size > 0 and any action in result.actions {
      any branch in action.branches {
        any effect in branch.effects { effect.change == :spend }
      }
    }
  }

  var parser = Parser(text), model = Model {}
  while parser.tokens.peek().kind != :end { read_declaration(edit parser, edit model) }

  if model.slot_of(battery_name) is none {
    fail parser.tokens.unexpected("a line such as `battery: 0..100 = 80`")
  }

  if model.claims.first_where(each => each.topic.deadline is not none) is some(timed) {
    if model.arrived_when.is_empty() {
      fail timed.position.mistake("this claim has a deadline, but the model has no `arrived` line")
    }

    if not model.actions.any(action => action.has_spend()) {
      fail timed.position.mistake("this claim has a deadline, but the model has no `spend` effect")
    }
  }

  model
}

fn read_declaration(edit parser: Parser, edit model: Model) {
  if parser.tokens.eat("let") {
    name = read_name(edit parser)
    parser.tokens.demand("=")
    definition = parser.definition()
    declare(edit parser, name, definition)
  } else if parser.tokens.eat("var") or parser.tokens.peek().text == battery_name {
    variable = read_variable(edit parser, model.variables)
    parser.scale.add(variable)
    model.variables.push(variable)
  } else if parser.tokens.eat("action") {
    model.actions.push(read_action(edit parser, model))
  } else if parser.tokens.eat("arrived") {
    model.arrived_when.push(read_when(edit parser) else fail parser.tokens.unexpected("`when`"))
  } else if parser.tokens.eat("stranded") {
    model.stranded_when.push(read_when(edit parser) else fail parser.tokens.unexpected("`when`"))
  } else if parser.tokens.eat("policy") {
    model.policies.push(read_policy(edit parser, model))
  } else if parser.tokens.eat("claim") {
    model.claims.push(read_claim(edit parser, model))
  } else {
    fail parser.tokens.unexpected("a declaration, such as `var`, `action` or `claim`")
  }
}

data Name { text: Text, position: Position }

fn read_name(edit parser: Parser) -> Name {
  Name { position: parser.tokens.position(), text: parser.tokens.demand_name("a name") }
}

fn declare(edit parser: Parser, name: Name, take definition: Definition) {
  if parser.names.has(name.text) {
    fail name.position.mistake("`{name.text}` is already declared")
  }

  parser.names[name.text] = definition
}

fn read_when(edit parser: Parser) -> Condition? {
  if parser.tokens.eat("when") { parser.expression().condition() } else { none }
}

fn read_whole(edit parser: Parser) -> Whole { whole_constant(parser.expression()) }

fn whole_constant(take term: Term) -> Whole {
  position = term.position
  term.refuse_percentage()
  number = term.constant()
  number.to_whole() else fail position.mistake("{number} isn't a whole number")
}

fn read_variable(edit parser: Parser, earlier: [Variable]) -> Variable {
  name = read_name(edit parser)
  parser.tokens.demand(":")
  if name.text != battery_name and parser.tokens.eat("\{") {
    return read_labeled(edit parser, name, earlier)
  }

  low = read_whole(edit parser)
  parser.tokens.demand("..")
  high = read_whole(edit parser)
  parser.tokens.demand("=")
  initial = read_whole(edit parser)
  if not low <= initial <= high {
    fail name.position.mistake("`{name.text}` starts at {initial}, outside its range {low}..{high}")
  }

  declare(edit parser, name, Definition {
    value: :number(:variable(earlier.size)),
    is_constant: false,
    measure: :level,
  })

  Variable { name: name.text, low, high, initial }
}

// Variables that list the same labels in the same order share them.
fn read_labeled(edit parser: Parser, name: Name, earlier: [Variable]) -> Variable {
  var names: List<Name> = [read_name(edit parser)]
  while parser.tokens.eat(",") { names.push(read_name(edit parser)) }
  parser.tokens.demand("}")
  parser.tokens.demand("=")

  labels = names.map(label => label.text)
  owner = earlier.first_where(other => other.labels == labels)?.name else name.text
  declare(edit parser, name, Definition {
    value: :label(owner, :variable(earlier.size)),
    is_constant: false,
  })

  if owner == name.text {
    for index, label in names {
      declare(edit parser, label, Definition {
        value: :label(owner, :literal(Fraction.whole(index))),
        is_constant: true,
      })
    }
  }

  first = read_name(edit parser)
  initial = labels.find(first.text)
    else fail first.position.mistake("expected a label of `{name.text}` here")
  Variable { name: name.text, low: 0, high: labels.size - 1, initial, labels }
}

fn read_action(edit parser: Parser, model: Model) -> Action {
  position = parser.tokens.position()
  name = parser.tokens.demand_kind(:word, "the action's name")
  condition = read_when(edit parser)
  var branches = List<Branch>()
  parser.tokens.demand("\{")
  while not parser.tokens.eat("}") {
    branches.push(read_branch(edit parser, model))
    _ = parser.tokens.eat(";")
  }

  Action(name, condition, branches, position)
}

fn read_branch(edit parser: Parser, model: Model) -> Branch {
  probability = parser.expression().number()
  parser.tokens.demand(":")
  var effects = List<Effect>()
  loop {
    if not parser.tokens.eat("nothing") { effects.push(read_effect(edit parser, model)) }
    if not parser.tokens.eat(",") { return Branch { probability, effects } }
  }
}

fn read_effect(edit parser: Parser, model: Model) -> Effect {
  position = parser.tokens.position()
  (change, name) = read_change(edit parser)
  slot = name.map(text => find_variable(model, Name { text, position }))
  term = parser.expression()
  term.refuse_percentage()
  amount = if name is some(text) and parser.names[text].value is :label(owner, _) {
    term.label(owner)
  } else {
    term.number()
  }

  Effect { slot, change, amount, position }
}

fn find_variable(model: Model, name: Name) -> Size {
  model.slot_of(name.text) else fail name.position.mistake(
    "`{name.text}` isn't a variable that's declared above this line"
  )
}

// Reads an effect as far as its amount, and also returns the name of any variable that it changes.
fn read_change(edit parser: Parser) -> (Change, Text?) {
  if parser.tokens.eat("use") { return (:use, battery_name) }
  if parser.tokens.eat("charge") { return (:charge, battery_name) }

  name = parser.tokens.demand_name("`use`, `charge`, `spend`, `nothing` or a variable")

  // `spend` isn't a keyword, so a variable may have that name.
  if name == "spend" and parser.tokens.peek().text != "=" { return (:spend, none) }
  parser.tokens.demand("=")
  (:assign, name)
}

fn read_policy(edit parser: Parser, model: Model) -> Policy {
  name = read_name(edit parser)
  if model.policies.any(other => other.name == name.text) {
    fail name.position.mistake("there's already a policy named `{name.text}`")
  }

  var bans = List<Ban>()
  parser.tokens.demand("\{")
  while not parser.tokens.eat("}") {
    bans.push(read_ban(edit parser, model))
    _ = parser.tokens.eat(";")
  }

  Policy { name: name.text, bans }
}

fn read_ban(edit parser: Parser, model: Model) -> Ban {
  parser.tokens.demand("forbid")
  position = parser.tokens.position()
  action = parser.tokens.demand_kind(:word, "an action's name")
  if not model.actions.any(each => each.name == action) {
    fail position.mistake("`{action}` isn't an action that's declared above this line")
  }

  Ban { action, condition: read_when(edit parser) }
}

fn read_under(edit parser: Parser, model: Model) -> Size {
  if parser.tokens.eat("under") { find_policy(model, read_name(edit parser)) } else { free_choice }
}

fn find_policy(model: Model, name: Name) -> Size {
  claim if succeeds {
    result < model.policies.size and model.policies[result].name == name.text
  }

  model.policies.find_where(policy => policy.name == name.text)
    else fail name.position.mistake("`{name.text}` isn't a policy that's declared above this line")
}

fn read_claim(edit parser: Parser, model: Model) -> Claim {
  position = parser.tokens.position()
  title = parser.tokens.demand_kind(:quoted, "a title in quotes")
  policy = read_under(edit parser, model)
  parser.tokens.demand(":")
  subject = Subject.all.first_where(each => parser.tokens.eat(each.name))
    else fail parser.tokens.unexpected("`arrived`, `stranded` or `safe`")
  topic = Topic {
    policy,
    deadline: if subject == :arrived { read_deadline(edit parser) } else { none },
  }

  Claim { title, topic, threshold: read_threshold(edit parser, subject), position }
}

fn read_deadline(edit parser: Parser) -> Deadline {
  parser.tokens.demand("within")
  position = parser.tokens.position()
  Deadline.of(whole_constant(parser.left_side()))
    else fail position.mistake("a deadline can't be negative")
}

fn read_threshold(edit parser: Parser, subject: Subject) -> Threshold {
  symbol = if subject == :stranded { "<" } else { ">" }
  is_strict = parser.tokens.eat(symbol)
  if not is_strict and not parser.tokens.eat("{symbol}=") {
    fail parser.tokens.unexpected("`{symbol}=` or `{symbol}`")
  }

  position = parser.tokens.position()
  written = parser.expression().constant()
  if not written.is_probability() {
    fail position.mistake("a threshold has to be from 0% to 100%")
  }

  Threshold.on(subject, written, is_strict)
}
