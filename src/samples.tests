// Short ways to write values in tests.
import json { Json }
import time { Date }
import ./fraction { Fraction }
import ./history { Child, Job, Leave, LeaveKind, Researcher }
import ./length { Length, Rounding }
import ./policy { ChildExtension, Discount, Discounts, Fellowship }

pub fn date(text: Str) -> Date { Date.read(text) else panic("that's a date") }
pub fn exactly(text: Str) -> Fraction { Fraction.read(text) else panic("that's a fraction") }
pub fn length_of(text: Str) -> Length { Length.read(text) else panic("that's a length") }

pub fn after(start: Date, days: Int) -> Date {
  start.plus_days(days) else panic("that's in the calendar")
}

pub fn job(from: Str, to: Str, fraction: Str, title: Str = "Postdoc") -> Job {
  Job { title, from: date(from), to: date(to), fraction: exactly(fraction) }
}

pub fn leave(kind: LeaveKind, from: Str, to: Str) -> Leave {
  Leave { kind, from: date(from), to: date(to), child: none }
}

pub fn parental(name: Str, from: Str, to: Str) -> Leave {
  Leave { kind: :parental, from: date(from), to: date(to), child: name }
}

// Part-time parental leave. It's read from JSON, so its fraction is taken as a file's would be.
pub fn part_time_parental(name: Str, from: Str, to: Str, fraction: Str) -> Leave {
  json.decode_strict<Leave>(
    json.object()
      .put("kind", "parental")
      .put("child", name)
      .put("from", from)
      .put("to", to)
      .put("fraction", fraction)
      .finish()
  )
}

pub fn child(name: Str, born: Str) -> Child {
  Child { name, born: date(born), role: :birth_parent }
}

// Her doctorate is on 2020-01-01.
pub fn ines(jobs: [Job] = [], leaves: [Leave] = [], children: [Child] = []) -> Researcher {
  Researcher { name: "Ines", doctorate: date("2020-01-01"), jobs, leaves, children }
}

// A history as it's written, before anything has checked it as a whole.
pub data Draft is Json {
  name: Text = "Ines",
  doctorate: Date = date("2020-01-01"),
  jobs: List<Job> = [],
  leaves: List<Leave> = [],
  children: List<Child> = [],
}

pub fn Draft.checked(self) -> Researcher { json.decode_strict<Researcher>(json.encode(self)) }

pub fn Draft.refusal(self) -> Text? {
  _ = @checked() catch e { return "{e}" }
  none
}

// A five-year limit, with every discount but unemployment, and 100 days for giving birth.
pub fn aurora() -> Fellowship {
  Fellowship {
    name: "Aurora",
    limit: length_of("5 years"),
    rounding: Rounding { direction: :up, unit: :days },
    rounds: [date("2025-01-01")],
    documents: ["Diploma"],
    discounts: Discounts {
      parental: Discount { documents: ["Employer's letter"] },
      illness: Discount { documents: ["Doctor's note"] },
      caregiving: Discount { documents: ["Carer's statement"] },
      part_time: Discount { documents: ["Contract"] },
    },
    child_extension: ChildExtension {
      birth_parent: length_of("100 days"),
      documents: ["Birth certificate"],
    },
  }
}

// The same limit, with rounds 365 and 516 days past it, and 6 months for giving birth.
pub fn polaris() -> Fellowship {
  var fellowship = aurora()
  fellowship.name = "Polaris"
  fellowship.rounds = [date("2026-01-01"), date("2026-06-01")]
  fellowship.documents = []
  fellowship.discounts.caregiving = none
  fellowship.discounts.unemployment = Discount { documents: ["Benefit statement"] }
  fellowship.child_extension.birth_parent = length_of("6 months")
  fellowship
}
