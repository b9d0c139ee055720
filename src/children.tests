import random
import ./age
import ./history { Child, Researcher }
import ./policy { Fellowship }
import ./samples { aurora, child, date, exactly, ines, job, leave, length_of, parental }

// The days taken off by a round, and the children who earned an extension.
fn outcome(
  researcher: Researcher,
  fellowship: Fellowship = aurora(),
  round: Str = "2025-01-01",
) -> Text {
  found = age.at_round(researcher, fellowship, date(round)) else panic("that's after the doctorate")
  taken_off = Fraction.whole(found.claimed.calendar_days()).excess_over(found.days)
  "{taken_off}" + found.claimed.extensions.map(extension => " {extension.child}").join("")
}

// Ada's leave starts at her birth on 2021-01-01, so its 100th day is 2021-04-10.
fn with_ada(last_day_of_leave: Str) -> Researcher {
  ines([], [parental("Ada", "2021-01-01", last_day_of_leave)], [child("Ada", "2021-01-01")])
}

test "a child earns the greater of the extension and the leave, and the extension in a tie" {
  expect outcome(with_ada("2021-04-09")) == "100 Ada"
  expect outcome(with_ada("2021-04-10")) == "100 Ada"
  expect outcome(with_ada("2021-04-11")) == "101"
}

test "a policy can grant both, or just one" {
  var both = aurora(), extension_only = aurora(), leave_only = aurora()
  both.child_extension.adds_to_leave = true
  extension_only.discounts.parental = none
  leave_only.child_extension.birth_parent = none
  expect outcome(with_ada("2021-01-31"), both) == "131 Ada"
  expect outcome(with_ada("2021-12-31"), extension_only) == "100 Ada"
  expect outcome(with_ada("2021-01-31"), leave_only) == "31"
}

test "only the leave taken by the round is compared" {
  expect outcome(with_ada("2021-12-31"), round: "2021-02-01") == "100 Ada"
}

test "a leave is only worth the days that nothing else takes off" {
  var ill = with_ada("2021-04-30")
  ill.leaves.push(leave(:illness, "2021-01-01", "2021-01-31"))
  expect outcome(ill) == "131 Ada"

  half_time = Researcher {
    ..with_ada("2021-04-30"),
    jobs: [job("2021-01-01", "2021-04-30", "1/2")],
  }

  expect outcome(half_time) == "160 Ada"
}

test "twins can't both earn the same leave" {
  leaves = ["Ada", "Ben"].map(name => parental(name, "2021-01-01", "2021-12-31"))
  twins = ["Ada", "Ben"].map(name => child(name, "2021-01-01"))
  expect outcome(ines([], leaves, twins)) == "465 Ada"
}

test "an older child gives up a leave that wins alone, if a younger one's covers it" {
  leaves = [
    parental("Ada", "2021-01-01", "2021-04-30"),
    parental("Ben", "2021-01-01", "2021-07-19"),
  ]
  expect outcome(ines([], leaves, [child("Ada", "2020-12-01"), child("Ben", "2021-01-01")]))
    == "300 Ada"
}

test "the extension depends on when a child came, and on the parent's role" {
  expect outcome(ines(children: [child("Ada", "2025-01-01")])) == "100 Ada"
  expect outcome(ines(children: [child("Ada", "2025-01-02")])) == "0"
  expect outcome(ines(children: [Child { ..child("Ada", "2021-01-01"), role: :other_parent }]))
    == "0"

  student_parent = ines(children: [child("Ada", "2019-12-31")])
  var generous = aurora()
  generous.child_extension.before_doctorate = true
  expect outcome(student_parent) == "0"
  expect outcome(student_parent, generous) == "100 Ada"
}

test "an extension can't take an age below zero" {
  expect outcome(ines(children: [child("Ada", "2020-01-01")]), round: "2020-01-11") == "10 Ada"
}

test "a long chain of overlapping leaves doesn't try every combination" {
  var researcher = ines()
  for year in 2020..2060 {
    researcher.children.push(child("{year}", "{year}-01-01"))
    researcher.leaves.push(parental("{year}", "{year}-01-01", "{year + 1}-01-31"))
  }

  // Every day is on leave, and giving one up would lose over 300 days for an extension of 100.
  expect outcome(researcher, round: "2060-01-01") == "14610"
}

// Five children's leaves are packed into ten days, against an extension of a day or two, so that
// several choices often earn the same. They're tried whole, and with some at half time.
test "a child only takes the leave if the extension would earn less" (seed: u64) {
  var rng = random.new(seed), researcher = ines(), fellowship = aurora()
  fellowship.child_extension.birth_parent = length_of("{1 + rng.below(2)} days")
  for name in ["Ada", "Ben", "Cy", "Di", "Eve"] {
    researcher.children.push(child(name, "2021-01-01"))
    for _ in 0..1 + rng.below(2) {
      from = 10 + rng.below(8)
      researcher.leaves.push(parental(name, "2021-01-{from}", "2021-01-{from + rng.below(3)}"))
    }
  }

  if each(false, true) {
    for edit taken in researcher.leaves {
      if rng.below(2) == 0 { taken.fraction = exactly("1/2") }
    }
  }

  offered = grounds.for_round(researcher, fellowship, date("2025-01-01"))
    else panic("that's after the doctorate")
  best = best_plan(offered)
  for name in best.on_leave {
    expect best.earned.exceeds(plan_for(offered, best.on_leave.filter(each => each != name)).earned)
  }
}
