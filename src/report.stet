// An outlook or a statement as text for a person to read.
import printf
import time { Date }
import unicode
import ./age { CareerAge }
import ./career { Outlook, Round }
import ./clock { Span }
import ./evidence { Evidence }
import ./history { Job, Researcher }
import ./policy { Fellowship }

pub fn text(researcher: Researcher, fellowship: Fellowship, outlook: Outlook) -> Text {
  var lines = heading(researcher, fellowship) + [""] + round_table(outlook.rounds) + [""]
  if outlook.last_eligible is some(Round { date, age: some(found) }) {
    is_final = outlook.rounds.all(round => round.date <= date)
    lines.push(
      "Last eligible round: {date}{if is_final { " (no later round is listed)" } else { "" }}"
    )
    lines.append(workings(found, fellowship, []))
    lines.append(["", "Documents needed, for just the time that this round depends on:"])
    lines.append(document_list(outlook.evidence))
  } else {
    lines.push("No listed round is eligible.")
  }

  joined(lines)
}

// This isn't given the history, so it can't show an entry that isn't claimed.
pub fn statement_text(
  researcher_name: Str,
  fellowship: Fellowship,
  found: CareerAge,
  evidence: [Evidence],
) -> Text {
  var lines: List<Text> = [
    "== Statement of career age: {researcher_name} ==",
    "For {fellowship.name}, at the round of {found.claimed.round}.",
    terms(found.claimed.doctorate, fellowship),
    "",
  ]
  lines.append(workings(found, fellowship, unnamed_jobs(found)))
  lines.append([
    "",
    "Career age claimed: {found.rounded}",
    "Days to spare: {found.margin(fellowship)}",
    "",
    "Documents:",
  ])
  lines.append(document_list(evidence))
  joined(lines)
}

// Names come from the input files, and mustn't be able to forge a line or drive the terminal.
fn joined(lines: [Text]) -> Text {
  lines.map(line => printf.replace_control_chars(without_direction_marks(line)) + "\n").join("")
}

// These often come along, unseen, with a name that's pasted.
fn without_direction_marks(line: Str) -> Text {
  line.replace("\u{200e}", "").replace("\u{200f}", "")
}

fn heading(researcher: Researcher, fellowship: Fellowship) -> List<Text> {
  ["== {researcher.name}: {fellowship.name} ==", terms(researcher.doctorate, fellowship)]
}

fn terms(doctorate: Date, fellowship: Fellowship) -> Text {
  limit = fellowship.limit
  in_days = limit.days_from(doctorate)
  unit = fellowship.rounding.unit
  rounding = match fellowship.rounding.direction {
    :down => "down to whole {unit.name}"
    :up => "up to whole {unit.name}"
    :nearest => "to the nearest {unit.singular}"
  }

  "Doctorate on {doctorate}. The limit is {limit} ({in_days} days), with ages rounded {rounding}."
}

fn round_table(rounds: [Round]) -> List<Text> {
  var rows: List<List<Text>> = [["Round", "Career age", "Exact days", "Eligible"]]
  for round in rounds {
    rows.push(match round.age {
      some(found) => [
        "{round.date}",
        "{found.rounded}",
        found.days.mixed_text(),
        if found.is_eligible { "yes" } else { "no" },
      ]
      none => ["{round.date}", "-", "-", "no, before the doctorate"]
    })
  }

  indented(rows, [:left, :right])
}

// The sum that leads from the calendar to the exact career age, with a line for each `unnamed` job.
fn workings(found: CareerAge, fellowship: Fellowship, unnamed: [Job]) -> List<Text> {
  var rows: List<List<Text>> = [["{found.claimed.calendar_days()}", "days since the doctorate"]]
  for span in found.timeline.spans {
    if span.days_away().is_zero() { continue }
    rows.push([
      "-{span.days_away().mixed_text()}",
      "{span.first_day()} to {span.last_day()}, {cause(span)}",
    ])
  }

  for job in unnamed {
    eve = Date.from_day_number(found.claimed.round.day_number() - 1)
    days = "{max(job.from, found.claimed.doctorate)} to {min(job.to else eve, eve)}"
    rows.push(["0", "{days}, {job.description()}, which takes nothing off"])
  }

  for extension in found.claimed.extensions {
    rows.push(["-{extension.days}", extension.description()])
  }

  if found.is_capped and fellowship.max_discount is some(cap) {
    rows.push([
      "",
      "but no more than {cap} ({cap.days_from(found.claimed.doctorate)} days) is taken off",
    ])
  }

  if found.days.is_zero() and not found.claimed.extensions.is_empty() {
    rows.push(["", "an age is never below zero"])
  }

  rows.push(["= {found.days.mixed_text()}", "days of career age"])
  indented(rows, [:right])
}

fn cause(span: Span) -> Text {
  var causes = span.leaves.map(leave => leave.description())
  if names_its_jobs(span) { causes.append(span.jobs.map(job => job.description())) }
  causes.join(" and ")
}

fn names_its_jobs(span: Span) -> Bool {
  not span.has_whole_leave() and not span.shortfall().is_zero()
}

// The claimed jobs that no span's line names, in order of start.
fn unnamed_jobs(found: CareerAge) -> List<Job> {
  naming = found.timeline.spans.filter(span => names_its_jobs(span))
  found.claimed.jobs
    .filter(job => not naming.any(span => span.jobs.has(job)))
    .sorted_by(job => job.from)
}

fn document_list(evidence: [Evidence]) -> List<Text> {
  lines = evidence.flat_map(
    item => item.documents.map(name => "  - {name} ({item.subject.description()})")
  )
  if lines.is_empty() { ["  none that the policy lists"] } else { lines }
}

fn indented(rows: [List<Text>], alignments: [unicode.Align]) -> List<Text> {
  unicode.format_table(rows, alignments).lines().map(line => "  {line}")
}
