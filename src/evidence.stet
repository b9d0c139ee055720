// The documents that it takes to claim a round. They cover only the grounds that the round depends
// on, so that nobody has to chase paper, or disclose an illness, for time that they don't need.
import time
import ./age
import ./grounds { Extension, Grounds }
import ./history { Job, Leave }
import ./policy { Fellowship }

pub type Subject = application | leave(Leave) | part_time(Job) | extension(Extension)

pub fn Subject.description(self) -> Text {
  match self {
    :application => "every application"
    :leave(leave) => "{leave.description()}, {leave.from} to {leave.to}"
    :part_time(job) => "{job.description()}, from {job.from}"
    :extension(extension) => extension.description()
  }
}

// One thing to claim, and the documents that the funder wants for it.
pub data Evidence { subject: Subject, documents: List<Text> }

// `offered` has to make the researcher eligible.
pub fn needed(offered: Grounds, fellowship: Fellowship) -> List<Evidence> {
  require is_enough(offered, fellowship)

  kept = essential(offered, fellowship)
  var evidence: List<Evidence> = [
    Evidence { subject: :application, documents: fellowship.documents },
  ]
  for leave in kept.leaves.sorted_by(leave => leave.from) {
    discount = fellowship.discounts.for_leave(leave.kind) else panic("only a discount is offered")
    evidence.push(Evidence { subject: :leave(leave), documents: discount.documents })
  }

  for job in jobs_to_show(kept) {
    discount = fellowship.discounts.part_time else panic("only a discount is offered")
    evidence.push(Evidence { subject: :part_time(job), documents: discount.documents })
  }

  for extension in kept.extensions {
    documents = fellowship.child_extension.documents
    evidence.push(Evidence { subject: :extension(extension), documents })
  }

  evidence
}

// Drops each ground that the researcher is still eligible without, starting with the most private.
// One pass is enough, since dropping a ground never makes another one less needed.
fn essential(offered: Grounds, fellowship: Fellowship) -> Grounds {
  var kept = copy offered

  // The loops run backward, so illness goes first, and then short leave before long.
  kept.leaves.sort_by(leave => (leave.kind is :illness, time.days_between(leave.to, leave.from)))
  for at in reverse 0..kept.leaves.size {
    drop_if_spare(edit kept, fellowship, trial => _ = trial.leaves.remove(at))
  }

  // Jobs go all together, since hiding one of two would make full-time work look part-time.
  drop_if_spare(edit kept, fellowship, trial => trial.jobs.clear())

  for at in reverse 0..kept.extensions.size {
    drop_if_spare(edit kept, fellowship, trial => _ = trial.extensions.remove(at))
  }

  kept
}

fn drop_if_spare(edit kept: Grounds, fellowship: Fellowship, drop: fn(edit Grounds)) {
  var trial = copy kept
  drop(edit trial)
  if is_enough(trial, fellowship) { kept = trial }
}

fn is_enough(offered: Grounds, fellowship: Fellowship) -> Bool {
  age.on_grounds(offered, fellowship).is_eligible
}

// Each part-time job, and any job held beside one, so that the funder sees the true workload.
fn jobs_to_show(kept: Grounds) -> List<Job> {
  spans = kept.timeline().spans.filter(span => span.jobs.any(job => job.is_part_time()))
  kept.jobs.filter(job => spans.any(span => job.covers(span.start))).sorted_by(job => job.from)
}
