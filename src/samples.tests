// Short ways to write values in tests.
import time { Date }
import ./fraction { Fraction }
import ./history { Job, Leave, LeaveKind }
import ./length { Length }

pub fn date(text: Str) -> Date { Date.read(text) else panic("that's a date") }
pub fn exactly(text: Str) -> Fraction { Fraction.read(text) else panic("that's a fraction") }
pub fn length_of(text: Str) -> Length { Length.read(text) else panic("that's a length") }

pub fn job(from: Str, to: Str, fraction: Str) -> Job {
  Job { title: "Postdoc", from: date(from), to: date(to), fraction: exactly(fraction) }
}

pub fn leave(kind: LeaveKind, from: Str, to: Str) -> Leave {
  Leave { kind, from: date(from), to: date(to), child: none }
}
