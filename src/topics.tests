fn listed(texts: [Str]) -> Text {
  chosen = texts.map(text => Topic.read(text) else panic("a test misspelled a topic"))
  families_of(chosen).map(family => "{family}").join(" ")
}

expect listed(["8-3"]) == "3+5=8"
expect listed(["make 4"]) == "0+4=4 1+3=4 2+2=4"
expect listed(["make 20", "make 0"]) == "10+10=20 0+0=0"
expect listed(["within 2"]) == "0+0=0 0+1=1 0+2=2 1+1=2"

expect families_of([:doubles]).map(family => Int(family.whole()))
  == [0, 2, 4, 6, 8, 10, 12, 14, 16, 18, 20]

expect families_of([:up_to(20)]) == facts.families

test "a family that comes up twice keeps its first place" {
  expect listed(["1+1", "within 2", "2-1", "make 1"]) == "1+1=2 0+0=0 0+1=1 0+2=2"
}

test "every topic reads back from its text" (topic: Topic) { expect Topic.read("{topic}") == topic }

test "text that isn't a topic is refused" {
  text = each(
    "",
    "triples",
    "doubles 2",
    "doubles ",
    "11+1",
    "3 + 5",
    "make",
    "make ",
    "make 21",
    "make -1",
    "make -0",
    "make +5",
    "make 010",
    "make  10",
    "Make 10",
    "within 21",
    "within 99999999999999999999",
  )
  expect Topic.read(text) is none
}
