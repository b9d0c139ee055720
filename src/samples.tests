// Short ways to write values in tests.
import time { Date }
import ./fraction { Fraction }
import ./length { Length }

pub fn date(text: Str) -> Date { Date.read(text) else panic("that's a date") }
pub fn exactly(text: Str) -> Fraction { Fraction.read(text) else panic("that's a fraction") }
pub fn length_of(text: Str) -> Length { Length.read(text) else panic("that's a length") }
