import ./testing/in_memory { fact }

fn spelled(family: Family) -> Text { family.facts().map(one => "{one}").join(" ") }

expect spelled(Family { small: 3, large: 5 }) == "3+5 5+3 8-3 8-5"
expect spelled(Family { small: 4, large: 4 }) == "4+4 8-4"
expect spelled(Family { small: 0, large: 7 }) == "0+7 7+0 7-0 7-7"
expect fact("8-5").solution() == 3 and "{fact("8-5").family()}" == "3+5=8"

test "the families cover every sum up to 10+10 and its difference, once each" {
  listed = families.flat_map(family => family.facts().map(one => "{one}"))
  expect families.size == 66 and listed.size == 242
  for a in 0..=10 {
    for b in 0..=10 { expect listed.has("{a}+{b}") and listed.has("{a + b}-{b}") }
  }
}

test "smaller wholes are taught first" { expect families.map(family => family.whole()).is_sorted() }

test "every fact reads back from its text" {
  for family in families {
    for one in family.facts() { expect Fact.read("{one}") == one }
  }
}

test "text that isn't a drilled fact is refused" {
  text = each(
    "",
    "8",
    "+",
    "3+",
    "-3",
    "3-5",
    "11+1",
    "1+11",
    "20-9",
    "03+5",
    "3++5",
    "3 + 5",
    "3*5",
    "-1+2",
    "1+2+3",
  )
  expect Fact.read(text) is none
}
