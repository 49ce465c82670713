// Fact families, and the addition and subtraction facts that their numbers give.

pub const largest_part = 10

pub type Part = Int where 0 <= it <= largest_part
pub type Number = Int where 0 <= it <= 2 * largest_part

// Two parts and their whole, such as 3, 5 and 8.
pub data Family { small: Part, large: Part } where small <= large

pub fn Family.whole(self) -> Number { @small + @large }

pub type Operation = plus | minus

// A question such as 3+5 or 8-3.
pub data Fact { left: Number, operation: Operation, right: Part }
  where is_drilled(left, operation, right)

fn is_drilled(left: Number, operation: Operation, right: Part) -> Bool {
  match operation {
    :plus => left <= largest_part
    :minus => right <= left <= right + largest_part
  }
}

pub fn Fact.solution(self) -> Number {
  claim result == if @operation is :plus { @left + @right } else { @left - @right }

  match @operation {
    :plus => @left + @right
    :minus => @left - @right
  }
}

// A double such as 4, 4 and 8 has two facts, and any other family has four.
pub fn Family.facts(self) -> List<Fact> {
  claim every fact: Fact {
    result.has(fact) == is_made_of(fact, @small, @large, @small + @large)
  }

  claim result.size == if @small == @large { 2 } else { 4 }
  claim every i in 0..result.size {
    every j in 0..i { result[i] != result[j] }
  }

  sum = Fact { left: @small, operation: :plus, right: @large }
  difference = Fact { left: @whole(), operation: :minus, right: @small }
  if @small == @large { return [sum, difference] }
  [
    sum,
    Fact { left: @large, operation: :plus, right: @small },
    difference,
    Fact { left: @whole(), operation: :minus, right: @large },
  ]
}

// Whether the fact is one of a+b, b+a, whole-a and whole-b.
spec fn is_made_of(fact: Fact, a: Int, b: Int, whole: Int) -> Bool {
  match fact.operation {
    :plus => (fact.left == a and fact.right == b) or (fact.left == b and fact.right == a)
    :minus => fact.left == whole and (fact.right == a or fact.right == b)
  }
}

pub fn Fact.family(self) -> Family {
  other_part = if @operation is :plus { @left } else { @left - @right }
  Family { small: min(other_part, @right), large: max(other_part, @right) }
}

pub proof fn each_fact_is_in_exactly_one_family(fact: Fact, family: Family) {
  claim family.facts().has(fact) == (family == fact.family())
}

// In the order that they're taught, which is by their wholes.
pub const families: List<Family> = list_families()

pub proof fn each_family_is_listed_once(family: Family) {
  claim families.count_of(family) == 1
  claim families.has(family)
}

pub proof fn smaller_wholes_come_first() {
  claim every i in 1..families.size { families[i - 1].whole() <= families[i].whole() }
}

fn list_families() -> List<Family> {
  var listed = List<Family>()
  for large in 0..=largest_part {
    for small in 0..=large { listed.push(Family { small, large }) }
  }

  listed.sorted_by(family => (family.whole(), family.small))
}

pub Family is Shown {
  fn text(self) -> Text { "{@small}+{@large}={@whole()}" }
}

pub Fact is Shown {
  fn text(self) -> Text {
    "{@left}{if @operation is :plus { "+" } else { "-" }}{@right}"
  }
}

pub Fact is FromText {
  misfit = "must be a fact such as 3+5 or 8-3, whose parts are 0 to 10"

  fn read(text: Str) -> Fact? {
    operation: Operation = if text.has('+') { :plus } else { :minus }
    (before, after) = if operation is :plus { text.cut('+') } else { text.cut('-') }
    left = try Number.of(try before.to_int())
    right = try Part.of(try (try after).to_int())
    if not is_drilled(left, operation, right) { return none }
    fact = Fact { left, operation, right }

    // A fact has one spelling, so 03+5 and 3++5 are refused.
    if "{fact}" == text { fact } else { none }
  }
}

pub fn Family.numbers(self) -> List<Int> { [@small, @large, @whole()] }
