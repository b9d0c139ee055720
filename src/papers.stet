// What a mark does. A job or a leave is marked with `"papers": false`, and a statement is then
// chosen from what's on paper, which lacks:
// - each marked job and leave
// - each copy of a marked leave
// - each job that would look like less work than was done, once the marked ones are gone.
// A report ignores marks.
part of grounds

// All that can honestly be claimed without the entries that have no papers.
pub fn on_paper(whole: Grounds) -> Grounds {
  claim result.has_all_papers(), result.is_within(whole, whole.grain())
  claim every job in result.jobs { whole.jobs.has(job) }

  // Nothing else is lost.
  claim if whole.has_all_papers() { result == whole }
  claim if every job in whole.jobs { not job.papers or result.jobs.has(job) } {
    result == whole.unmarked()
  }

  claim result.extensions == whole.extensions
  claim result.leaves == whole.leaves.filter(leave => whole.has_papers_for(leave))
  claim every selection: Selection {
    if selection.hides_no_work(whole) and selection.jobs.all(job => job.papers) {
      every job in whole.jobs { result.jobs.has(job) or not selection.jobs.has(job) }
    }
  }

  marked = whole.jobs.filter(job => not job.papers)
  fewer = if marked.is_empty() { whole } else { leaving_out(whole, marked) }
  Grounds { ..fewer, leaves: whole.leaves.filter(leave => whole.has_papers_for(leave)) }
}

// A mark on any copy of a leave covers them all.
pub fn Grounds.has_papers_for(self, leave: Leave) -> Bool {
  leave.papers and @leaves.all(listed => listed.papers or not listed.is_same_as(leave))
}

// The unmarked jobs that aren't on paper, in the history's order.
pub fn jobs_kept_out(on_paper: Grounds, whole: Grounds) -> List<Job> {
  claim result.is_empty() == not leaves_out_a_job(on_paper, whole)

  whole.jobs.filter(job => job.papers and not on_paper.jobs.has(job))
}

pub spec fn leaves_out_a_job(on_paper: Grounds, whole: Grounds) -> Bool {
  any job in whole.jobs { job.papers and not on_paper.jobs.has(job) }
}

pub spec fn Grounds.has_all_papers(self) -> Bool {
  (every job in @jobs { job.papers }) and every leave in @leaves { leave.papers }
}

// Every entry that the researcher has the papers for.
pub spec fn Grounds.unmarked(self) -> Grounds {
  Grounds {
    ..self,
    jobs: @jobs.filter(job => job.papers),
    leaves: @leaves.filter(leave => @has_papers_for(leave)),
  }
}

// Copies are of one kind, so a policy that recognizes a leave recognizes its marked copy too.
pub proof fn no_mark_is_missed(researcher: Researcher, fellowship: Fellowship, round: Date) {
  require researcher.doctorate <= round
  claim every leave in recognized(researcher, fellowship, round).leaves {
    if recognized(researcher, fellowship, round).has_papers_for(leave) {
      every listed in researcher.leaves { listed.papers or not listed.is_same_as(leave) }
    }
  }

  unfold recognized(researcher, fellowship, round)
}
