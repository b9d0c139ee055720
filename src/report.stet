// An outlook or a statement as text for a person to read.
import printf
import time { Date }
import unicode
import ./age { CareerAge }
import ./career { Outlook, Round }
import ./clock { Span }
import ./evidence { Evidence }
import ./grounds { Grounds }
import ./history { Job, Researcher }
import ./policy { Fellowship }

// The cells of one line of a table.
type Row = List<Text>

pub fn text(researcher: Researcher, fellowship: Fellowship, outlook: Outlook) -> Text {
  var lines = heading(researcher, fellowship) + [""] + round_table(outlook.rounds) + [""]
  if outlook.last_eligible is some(Round { date, age: some(found) }) {
    is_final = outlook.rounds.all(round => round.date <= date)
    lines.push(
      "Last eligible round: {date}{if is_final { " (no later round is listed)" } else { "" }}"
    )
    lines.append(report_workings(found, fellowship))
    lines.append(["", "Documents needed, for just the time that this round depends on:"])
    lines.append(document_list(outlook.evidence))
  } else {
    lines.push("No listed round is eligible.")
  }

  joined(lines)
}

// This isn't given the history, so it can't show an entry that isn't claimed.
pub fn statement_text(
  researcher_name: Str,
  fellowship: Fellowship,
  found: CareerAge,
  evidence: [Evidence],
) -> Text {
  var lines: List<Text> = [
    "== Statement of career age: {researcher_name} ==",
    "For {fellowship.name}, at the round of {found.claimed.round}.",
    terms(found.claimed.doctorate, fellowship),
    "",
  ]
  lines.append(statement_workings(found, fellowship))
  lines.append([
    "",
    "Career age claimed: {found.rounded}",
    "Days to spare: {found.margin(fellowship)}",
    "",
    "Documents:",
  ])
  lines.append(document_list(evidence))
  joined(lines)
}

// Names come from the input files, and mustn't be able to forge a line or drive the terminal.
fn joined(lines: [Text]) -> Text {
  lines.map(line => printf.replace_control_chars(without_direction_marks(line)) + "\n").join("")
}

// These often come along, unseen, with a name that's pasted.
fn without_direction_marks(line: Str) -> Text {
  line.replace("\u{200e}", "").replace("\u{200f}", "")
}

fn heading(researcher: Researcher, fellowship: Fellowship) -> List<Text> {
  ["== {researcher.name}: {fellowship.name} ==", terms(researcher.doctorate, fellowship)]
}

fn terms(doctorate: Date, fellowship: Fellowship) -> Text {
  limit = fellowship.limit
  in_days = limit.days_from(doctorate)
  unit = fellowship.rounding.unit
  rounding = match fellowship.rounding.direction {
    :down => "down to whole {unit.name}"
    :up => "up to whole {unit.name}"
    :nearest => "to the nearest {unit.singular}"
  }

  "Doctorate on {doctorate}. The limit is {limit} ({in_days} days), with ages rounded {rounding}."
}

fn round_table(rounds: [Round]) -> List<Text> {
  var rows: List<Row> = [["Round", "Career age", "Exact days", "Eligible"]]
  for round in rounds {
    rows.push(match round.age {
      some(found) => [
        "{round.date}",
        "{found.rounded}",
        found.days.mixed_text(),
        if found.is_eligible { "yes" } else { "no" },
      ]
      none => ["{round.date}", "-", "-", "no, before the doctorate"]
    })
  }

  indented(rows, [:left, :right])
}

// The sum that leads from the calendar to the exact career age.
fn report_workings(found: CareerAge, fellowship: Fellowship) -> List<Text> {
  indented(calendar_rows(found) + closing_rows(found, fellowship), [:right])
}

// The same sum, with a `0` line for each job that it doesn't name, so that it names all that's
// claimed.
fn statement_workings(found: CareerAge, fellowship: Fellowship) -> List<Text> {
  zero_rows = unnamed_jobs(found).map(job => zero_row(job, found.claimed))
  indented(calendar_rows(found) + zero_rows + closing_rows(found, fellowship), [:right])
}

// The days since the doctorate, and each span that takes some off.
fn calendar_rows(found: CareerAge) -> List<Row> {
  var rows: List<Row> = [["{found.claimed.calendar_days()}", "days since the doctorate"]]
  for span in found.timeline.spans {
    if span.days_away().is_zero() { continue }
    rows.push([
      "-{span.days_away().mixed_text()}",
      "{span.first_day()} to {span.last_day()}, {cause(span)}",
    ])
  }

  rows
}

// The extensions, any bound on what's taken off, and the total.
fn closing_rows(found: CareerAge, fellowship: Fellowship) -> List<Row> {
  var rows = List<Row>()
  for extension in found.claimed.extensions {
    rows.push(["-{extension.days}", extension.description()])
  }

  if found.is_capped and fellowship.max_discount is some(cap) {
    rows.push([
      "",
      "but no more than {cap} ({cap.days_from(found.claimed.doctorate)} days) is taken off",
    ])
  }

  if found.days.is_zero() and not found.claimed.extensions.is_empty() {
    rows.push(["", "an age is never below zero"])
  }

  rows.push(["= {found.days.mixed_text()}", "days of career age"])
  rows
}

fn cause(span: Span) -> Text {
  var causes = span.leaves.map(leave => leave.description())
  if names_its_jobs(span) { causes.append(span.jobs.map(job => job.description())) }
  causes.join(" and ")
}

fn names_its_jobs(span: Span) -> Bool {
  not span.has_whole_leave() and not span.shortfall().is_zero()
}

// The claimed jobs that no span's line names, in order of start.
fn unnamed_jobs(found: CareerAge) -> List<Job> {
  naming = found.timeline.spans.filter(span => names_its_jobs(span))
  found.claimed.jobs
    .filter(job => not naming.any(span => span.jobs.has(job)))
    .sorted_by(job => job.from)
}

fn zero_row(job: Job, claimed: Grounds) -> Row {
  (first, last) = days_on_the_clock(job, claimed)
  ["0", "{first} to {last}, {job.description()}, which takes nothing off"]
}

// The job's first and last days between the doctorate and the round's eve.
fn days_on_the_clock(job: Job, claimed: Grounds) -> (Date, Date) {
  eve = Date.from_day_number(claimed.round.day_number() - 1)
  (max(job.from, claimed.doctorate), min(job.to else eve, eve))
}

fn document_list(evidence: [Evidence]) -> List<Text> {
  lines = evidence.flat_map(
    item => item.documents.map(name => "  - {name} ({item.subject.description()})")
  )
  if lines.is_empty() { ["  none that the policy lists"] } else { lines }
}

fn indented(rows: [Row], alignments: [unicode.Align]) -> List<Text> {
  unicode.format_table(rows, alignments).lines().map(line => "  {line}")
}
