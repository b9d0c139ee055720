// Short ways to write values in tests.
import time { Date }
import ./fraction { Fraction }
import ./history { Job, Leave, LeaveKind, Researcher }
import ./length { Length, Rounding }
import ./policy { Discount, Discounts, Fellowship }

pub fn date(text: Str) -> Date { Date.read(text) else panic("that's a date") }
pub fn exactly(text: Str) -> Fraction { Fraction.read(text) else panic("that's a fraction") }
pub fn length_of(text: Str) -> Length { Length.read(text) else panic("that's a length") }

pub fn job(from: Str, to: Str, fraction: Str) -> Job {
  Job { title: "Postdoc", from: date(from), to: date(to), fraction: exactly(fraction) }
}

pub fn leave(kind: LeaveKind, from: Str, to: Str) -> Leave {
  Leave { kind, from: date(from), to: date(to), child: none }
}

// Her doctorate is on 2020-01-01.
pub fn ines(jobs: [Job] = [], leaves: [Leave] = []) -> Researcher {
  Researcher { name: "Ines", doctorate: date("2020-01-01"), jobs, leaves }
}

// A five-year limit, with every discount but unemployment.
pub fn aurora() -> Fellowship {
  Fellowship {
    name: "Aurora",
    limit: length_of("5 years"),
    rounding: Rounding { direction: :up, unit: :days },
    rounds: [date("2025-01-01")],
    documents: ["Diploma"],
    discounts: Discounts {
      parental: Discount { documents: ["Employer's letter"] },
      illness: Discount { documents: ["Doctor's note"] },
      caregiving: Discount { documents: ["Carer's statement"] },
      part_time: Discount { documents: ["Contract"] },
    },
  }
}
