// Parses expressions, and checks that numbers, conditions and labels aren't mixed up in them.
import ./expression { Condition, Number, Operator, Relation }
import ./mistake { Mistake, Position }
import ./tokens { Tokens }

// These keep parsing and evaluation, which both recurse, well within the stack.
const max_nesting = 200
const max_operands = 5000

pub type Value =
  | number(Number)
  | condition(Condition)
  | label(Text, Number)  // the variable that first listed the labels, and a position in its list

pub data Term { value: Value, position: Position, is_percentage: Bool = false }

// What a name stands for. It's written out wherever the name is used.
pub data Definition { value: Value, is_constant: Bool, operand_count: Size = 1 }

pub type Parser {
  pub tokens: Tokens,
  pub names: Map<Text, Definition> = Map(),
  is_constant: Bool = true,  // whether the current expression has read no variable so far
  operand_count: Size = 0,   // in the current expression, with its names written out
}

pub fn Parser.new(text: Str) -> Parser { Parser { tokens: Tokens(text) } }

pub fn Term.number(take self) -> Number {
  :number(number) = take @value else fail @position.mistake("expected a number here")
  number
}

pub fn Term.condition(take self) -> Condition {
  :condition(condition) =
    take @value else fail @position.mistake("expected a condition here, such as `a == b`")
  condition
}

// The term's position among this variable's labels.
pub fn Term.label(take self, wanted: Str) -> Number {
  if @value is :label(owner, index) and owner == wanted { return index }
  fail @position.mistake("expected a label of `{wanted}` here")
}

// `battery < 20%` and `charge 100%` look like shares of the battery, but would mean 0.2 and 1 unit.
pub fn Term.refuse_percentage(self) {
  if @is_percentage {
    fail @position.mistake(
      "a percentage isn't a level. Say what it's a share of, as in `20% * 400`"
    )
  }
}

// Reads a whole expression. A number that doesn't depend on the state comes back as a literal.
pub fn Parser.expression(edit self) -> Term {
  @is_constant = true
  @operand_count = 0
  var term = @disjunction() catch TooDeep(_) {
    fail @tokens.position().mistake("this is nested too deeply")
  }

  if @is_constant and term.value is :number(number) {
    term.value = :number(:literal(number.value([])))
  }

  term
}

// Reads an expression that's to be given a name.
pub fn Parser.definition(edit self) -> Definition {
  value = @expression().value
  operand_count = if value is :number(:literal(_)) { 1 } else { @operand_count }
  Definition { value, is_constant: @is_constant, operand_count }
}

fn Parser.disjunction(edit self) -> Term {
  var term = @conjunction()
  while @tokens.eat("or") {
    term = Term {
      position: term.position,
      value: :condition(:either(term.condition(), @conjunction().condition())),
    }
  }

  term
}

fn Parser.conjunction(edit self) -> Term {
  var term = @negation()
  while @tokens.eat("and") {
    term = Term {
      position: term.position,
      value: :condition(:both(term.condition(), @negation().condition())),
    }
  }

  term
}

fn Parser.negation(edit self) -> Term {
  max_depth max_nesting

  position = @tokens.position()
  if not @tokens.eat("not") { return @comparison() }
  @count_operands(1)
  Term { value: :condition(:opposite(@negation().condition())), position }
}

fn Parser.comparison(edit self) -> Term {
  position = @tokens.position()
  left = @sum()
  relation = Relation.all.first_where(each => @tokens.eat(each.symbol)) else return left
  right = @sum()
  if left.value is :number(:variable(_)) { right.refuse_percentage() }
  if right.value is :number(:variable(_)) { left.refuse_percentage() }
  (a, b) = match left.value {
    :label(owner, index) => (index, right.label(owner))
    else => (left.number(), right.number())
  }

  Term { value: :condition(:comparison(relation, a, b)), position }
}

fn Parser.sum(edit self) -> Term {
  var term = @product()
  while @eat_operator([:plus, :minus]) is some((operator, position)) {
    term = calculation(term, operator, @product(), position)
  }

  term
}

fn Parser.product(edit self) -> Term {
  var term = @operand()
  while @eat_operator([:times, :divide]) is some((operator, position)) {
    term = calculation(term, operator, @operand(), position)
  }

  term
}

fn calculation(take left: Term, operator: Operator, take right: Term, position: Position) -> Term {
  Term {
    position: left.position,
    value: :number(:arithmetic(operator, left.number(), right.number(), position)),
  }
}

fn Parser.eat_operator(edit self, operators: [Operator]) -> (Operator, Position)? {
  position = @tokens.position()
  (try operators.first_where(each => @tokens.eat(each.symbol)), position)
}

fn Parser.operand(edit self) -> Term {
  max_depth max_nesting

  position = @tokens.position()
  @count_operands(1)
  is_percentage = @tokens.peek().text.ends_with("%")
  Term { value: @operand_value(), position, is_percentage }
}

fn Parser.operand_value(edit self) -> Value {
  if @tokens.peek().kind is :number(number) {
    @tokens.advance()
    return :number(:literal(number))
  }

  if @tokens.eat("-") { return :number(:negated(@operand().number())) }
  if @tokens.eat("if") { return @conditional() }
  if @tokens.eat("floor") { return :number(:floor(@parenthesized().number())) }
  if @tokens.eat("ceil") { return :number(:ceil(@parenthesized().number())) }
  if @eat_operator([:least, :greatest]) is some((operator, position)) {
    @tokens.demand("(")
    first = @followed_by(",").number()
    return :number(:arithmetic(operator, first, @followed_by(")").number(), position))
  }

  if @tokens.eat("(") { @followed_by(")").value } else { @named_value() }
}

fn Parser.parenthesized(edit self) -> Term {
  @tokens.demand("(")
  @followed_by(")")
}

fn Parser.followed_by(edit self, closer: Str) -> Term {
  term = @disjunction()
  @tokens.demand(closer)
  term
}

fn Parser.conditional(edit self) -> Value {
  condition = @followed_by("then").condition()
  if_true = @followed_by("else")
  if_false = @disjunction()
  match if_true.value {
    :label(owner, index) => :label(owner, :conditional(condition, index, if_false.label(owner)))
    else => :number(:conditional(condition, if_true.number(), if_false.number()))
  }
}

fn Parser.named_value(edit self) -> Value {
  position = @tokens.position()
  name = @tokens.demand_name("a number or a name")
  definition =
    copy @names.get(name) else fail position.mistake("`{name}` isn't declared above this line")
  @count_operands(definition.operand_count - 1)
  @is_constant = @is_constant and definition.is_constant
  definition.value
}

fn Parser.count_operands(edit self, more: Size) {
  @operand_count += more
  if @operand_count > max_operands {
    fail @tokens.position().mistake("this expression is too long")
  }
}
