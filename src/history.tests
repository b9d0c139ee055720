const sample = `
  {
    "name": "Ines", "doctorate": "2019-06-01",
    "jobs": [{"title": "Postdoc", "from": "2019-09-01", "to": "2022-08-31", "fraction": 0.6}],
    "leaves": [{"kind": "parental", "child": "Ada", "from": "2021-01-01", "to": "2021-06-30"}],
    "children": [
      {"name": "Ada", "born": "2021-01-10", "role": "birth_parent"},
      {"name": "Ben", "born": "2023-02-01", "role": "other_parent"}
    ]
  }
  `

fn refusal(written: Str, mistake: Str, history: Str = sample) -> Text {
  _ = json.decode_strict<Researcher>(history.replace(written, mistake)) catch e { return "{e}" }
  "accepted"
}

test "a history is read, with its fraction exact" {
  researcher = json.decode_strict<Researcher>(sample)
  expect "{researcher.jobs[0].fraction}" == "3/5"
  expect researcher.leaves[0].description() == "parental leave for Ada"
}

test "a JSON number keeps more digits than a float would" {
  researcher = json.decode_strict<Researcher>(sample.replace("0.6", "0.999999999999999999999"))
  expect "{researcher.jobs[0].fraction}" == "999999999999999999999/1000000000000000000000"
}

test "a job has to have some work, and no more than full time" {
  expect refusal("0.6", each("0", "60", `"101%"`))
    == `"jobs[0].fraction": must be above 0 and at most 1`
}

test "a parental leave's fraction is written as a job's is" {
  child = `"child": "Ada"`
  expect refusal(child, child + `, "fraction": ` + each("0.5", `"1/2"`, `"50%"`, "1")) == "accepted"
  expect refusal(child, child + `, "fraction": ` + each("0", `"3/2"`))
    == `"leaves[0].fraction": must be above 0 and at most 1`
}

test "no other kind of leave has a fraction, even a whole one" {
  kind = each(`"illness"`, `"caregiving"`, `"unemployment"`)
  expect refusal(`"parental", "child": "Ada"`, kind + `, "fraction": ` + each(`"1/2"`, "1"))
    == `"leaves[0]": can only have a fraction if it's parental`
}

test "an entry can last one day, but can't end before it starts" {
  expect refusal("2021-06-30", "2021-01-01") == "accepted"
  expect refusal("2021-06-30", "2020-12-31") == `"leaves[0]": ends before it starts`
  expect refusal("2022-08-31", "2019-08-31") == `"jobs[0]": ends before it starts`
}

test "parental leave belongs to exactly one listed child" {
  wrong_child = `"leaves[0]": must name a child if, and only if, it's parental`
  expect refusal(`"child": "Ada",`, "") == wrong_child
  expect refusal(`"parental"`, `"illness"`) == wrong_child
  expect refusal(`"child": "Ada"`, `"child": "Eve"`) == "has leave for an unlisted child"
  expect refusal("Ben", "Ada") == "has two children with the same name"
}

test "a child can't be listed twice under names that only differ in how they were typed" {
  again = each("Zoe\u{301}", "Zo\u{e9} ", "\u{a0}Zo\u{e9}", "ZO\u{c9}")
  expect refusal("Ben", again, sample.replace("Ada", "Zo\u{e9}"))
    == "has two children with the same name"
}

test "an accent is enough to tell two children apart" {
  expect refusal("Ben", "Rene", sample.replace("Ada", "Ren\u{e9}")) == "accepted"
}

test "a job or a leave has its papers unless it's marked" {
  (field, has_papers) = each(("", true), (`, "papers": true`, true), (`, "papers": false`, false))
  text = sample.replace("0.6", "0.6{field}").replace(`"parental"`, `"parental"` + field)
  researcher = json.decode_strict<Researcher>(text)
  expect researcher.jobs[0].papers == has_papers
  expect researcher.leaves[0].papers == has_papers
}
