// The files in examples/. A test that needs them changed edits these values, and not their text.
import json
import ./policy { Fellowship }
import ./samples { Draft }

pub const fellowships_file: Str = embed "../examples/fellowships.json"
pub const researchers_file: Str = embed "../examples/researchers.json"
pub const report: Str = embed "../examples/report.txt"
pub const statement: Str = embed "../examples/statement.txt"

pub fn ines() -> Draft { json.decode_strict<List<Draft>>(researchers_file)[0] }

// Her jobs and her leaves, by their places in her history.
pub const postdoc = 0
pub const associate = 1
pub const scientist = 2
pub const adas_leave = 0
pub const illness = 1

pub fn aurora() -> Fellowship { json.decode_strict<List<Fellowship>>(fellowships_file)[0] }
pub fn boreal() -> Fellowship { json.decode_strict<List<Fellowship>>(fellowships_file)[1] }
