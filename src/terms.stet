// Parses expressions, and checks that numbers, conditions and labels aren't mixed up in them.
import ./expression { Condition, Number, Operator, Relation }
import ./fraction { Fraction }
import ./measure { Measure, rounded, side_by_side }
import ./mistake { Mistake, Position }
import ./scale { Scale }
import ./tokens { Tokens }

// These keep parsing and evaluation, which both recurse, well within the stack.
const max_nesting = 200
const max_operands = 5000

const not_a_level = "a percentage isn't a level. Say what it's a share of, as in `20% * 400`"

pub type Value =
  | number(Number)
  | condition(Condition)
  | label(Text, Number)  // the variable that first listed the labels, and a position in its list

pub data Term { value: Value, position: Position, measure: Measure = :other }

// What a name stands for. It's written out wherever the name is used.
pub data Definition {
  value: Value,
  is_constant: Bool,
  measure: Measure = :other,
  operand_count: Size = 1,
}

pub type Parser {
  pub tokens: Tokens,
  pub names: Map<Text, Definition> = Map(),
  pub scale: Scale = Scale(),
  is_constant: Bool = true,  // whether the current expression has read no variable so far
  operand_count: Size = 0,   // in the current expression, with its names written out
}

pub fn Parser.new(text: Str) -> Parser { Parser { tokens: Tokens(text) } }

pub fn Term.number(take self) -> Number {
  :number(number) = take @value else fail @position.mistake("expected a number here")
  number
}

pub fn Term.constant(take self) -> Fraction {
  position = @position
  :literal(number) = @number() else fail position.mistake("this can't depend on a variable")
  number
}

pub fn Term.condition(take self) -> Condition {
  :condition(condition) =
    take @value else fail @position.mistake("expected a condition here, such as `a == b`")
  condition
}

// The term's position among this variable's labels.
pub fn Term.label(take self, wanted: Str) -> Number {
  if @value is :label(owner, index) and owner == wanted { return index }
  fail @position.mistake("expected a label of `{wanted}` here")
}

// For a term that stands where a level belongs.
pub fn Term.refuse_percentage(self) {
  if @measure is :percentage | :mixed { fail @position.mistake(not_a_level) }
}

// For a term that's compared with another.
fn Term.refuse_out_of_scale(self, other: Term, scale: Scale) {
  if @measure is :percentage | :portion
      and @value is :number(share)
      and other.value is :number(amount)
      and scale.is_mismatch(share, amount) {
    fail @position.mistake(not_a_level)
  }
}

// Reads a whole expression. A number that doesn't depend on the state comes back as a literal.
pub fn Parser.expression(edit self) -> Term { @outermost((edit parser) => parser.disjunction()) }

// The same, for an expression that a comparison's symbol may follow.
pub fn Parser.left_side(edit self) -> Term { @outermost((edit parser) => parser.sum()) }

fn Parser.outermost(edit self, read_term: fn(edit Parser) -> Term fails Mistake | TooDeep) -> Term {
  @is_constant = true
  @operand_count = 0
  var term = read_term(edit self) catch TooDeep(_) {
    fail @tokens.position().mistake("this is nested too deeply")
  }

  if @is_constant and term.value is :number(number) {
    term.value = :number(:literal(number.value([])))
  }

  term
}

// Reads an expression that's to be given a name.
pub fn Parser.definition(edit self) -> Definition {
  Term { value, measure, .. } = @expression()
  operand_count = if value is :number(:literal(_)) { 1 } else { @operand_count }
  Definition { value, is_constant: @is_constant, measure, operand_count }
}

fn Parser.disjunction(edit self) -> Term {
  var term = @conjunction()
  while @tokens.eat("or") {
    term = Term {
      position: term.position,
      value: :condition(:either(term.condition(), @conjunction().condition())),
    }
  }

  term
}

fn Parser.conjunction(edit self) -> Term {
  var term = @negation()
  while @tokens.eat("and") {
    term = Term {
      position: term.position,
      value: :condition(:both(term.condition(), @negation().condition())),
    }
  }

  term
}

fn Parser.negation(edit self) -> Term {
  max_depth max_nesting

  position = @tokens.position()
  if not @tokens.eat("not") { return @comparison() }
  @count_operands(1)
  Term { value: :condition(:opposite(@negation().condition())), position }
}

fn Parser.comparison(edit self) -> Term {
  position = @tokens.position()
  left = @sum()
  relation = Relation.all.first_where(each => @tokens.eat(each.symbol)) else return left
  right = @sum()
  if side_by_side(left.measure, right.measure) == :mixed {
    left.refuse_percentage()
    right.refuse_percentage()
  }

  left.refuse_out_of_scale(right, @scale)
  right.refuse_out_of_scale(left, @scale)

  (a, b) = match left.value {
    :label(owner, index) => (index, right.label(owner))
    else => (left.number(), right.number())
  }

  Term { value: :condition(:comparison(relation, a, b)), position }
}

fn Parser.sum(edit self) -> Term {
  var term = @product()
  while @eat_operator([:plus, :minus]) is some((operator, position)) {
    term = calculation(term, operator, @product(), position)
  }

  term
}

fn Parser.product(edit self) -> Term {
  var term = @operand()
  while @eat_operator([:times, :divide]) is some((operator, position)) {
    term = calculation(term, operator, @operand(), position)
  }

  term
}

fn calculation(take left: Term, operator: Operator, take right: Term, position: Position) -> Term {
  Term {
    position: left.position,
    measure: left.measure.after(operator, right.measure),
    value: :number(:arithmetic(operator, left.number(), right.number(), position)),
  }
}

fn Parser.eat_operator(edit self, operators: [Operator]) -> (Operator, Position)? {
  position = @tokens.position()
  (try operators.first_where(each => @tokens.eat(each.symbol)), position)
}

fn Parser.operand(edit self) -> Term {
  max_depth max_nesting

  position = @tokens.position()
  @count_operands(1)
  (value, measure) = @operand_value()
  Term { value, position, measure }
}

fn Parser.operand_value(edit self) -> (Value, Measure) {
  if @tokens.peek().kind is :number(number) {
    measure = Measure.of_literal(@tokens.peek().text, number)
    @tokens.advance()
    return (:number(:literal(number)), measure)
  }

  if @tokens.eat("if") { return @conditional() }
  if @tokens.eat("-") {
    inner = @operand()
    measure = inner.measure
    return (:number(:negated(inner.number())), measure)
  }

  is_floor = @tokens.eat("floor")
  if is_floor or @tokens.eat("ceil") {
    inner = @parenthesized()
    (measure, number) = (rounded(inner.measure), inner.number())
    return (:number(if is_floor { :floor(number) } else { :ceil(number) }), measure)
  }

  if @eat_operator([:least, :greatest]) is some((operator, position)) {
    @tokens.demand("(")
    first = @followed_by(",")
    term = calculation(first, operator, @followed_by(")"), position)
    return (term.value, term.measure)
  }

  if not @tokens.eat("(") { return @named_value() }
  inner = @followed_by(")")
  (inner.value, inner.measure)
}

fn Parser.parenthesized(edit self) -> Term {
  @tokens.demand("(")
  @followed_by(")")
}

fn Parser.followed_by(edit self, closer: Str) -> Term {
  term = @disjunction()
  @tokens.demand(closer)
  term
}

fn Parser.conditional(edit self) -> (Value, Measure) {
  condition = @followed_by("then").condition()
  if_true = @followed_by("else")
  if_false = @disjunction()
  measure = side_by_side(if_true.measure, if_false.measure)
  value: Value = match if_true.value {
    :label(owner, index) => :label(owner, :conditional(condition, index, if_false.label(owner)))
    else => :number(:conditional(condition, if_true.number(), if_false.number()))
  }

  (value, measure)
}

fn Parser.named_value(edit self) -> (Value, Measure) {
  position = @tokens.position()
  name = @tokens.demand_name("a number or a name")
  definition =
    copy @names.get(name) else fail position.mistake("`{name}` isn't declared above this line")
  @count_operands(definition.operand_count - 1)
  @is_constant = @is_constant and definition.is_constant
  (definition.value, definition.measure)
}

fn Parser.count_operands(edit self, more: Size) {
  @operand_count += more
  if @operand_count > max_operands {
    fail @tokens.position().mistake("this expression is too long")
  }
}
