// The documents that a funder wants for each entry that's claimed.
import ./children
import ./claiming
import ./grounds { Extension, Grounds }
import ./history { Job, Leave }
import ./policy { Fellowship }

pub type Subject = application | leave(Leave) | part_time(Job) | extension(Extension)

pub fn Subject.description(self) -> Text {
  match self {
    :application => "every application"
    :leave(leave) => "{leave.description()}, {leave.from} to {leave.to}"
    :part_time(job) => "{job.description()}, from {job.from}"
    :extension(extension) => extension.description()
  }
}

// One thing to claim, and the documents that the funder wants for it.
pub data Evidence { subject: Subject, documents: List<Text> }

// The list has the policy's documents for the application, and for just enough grounds.
pub spec fn is_right(evidence: [Evidence], offered: Grounds, fellowship: Fellowship) -> Bool {
  opaque

  shown = documented(evidence, offered)
  evidence.first()?.subject == :application
    and (every item in evidence { item.has_its_documents(fellowship) })
    and claiming.is_just_enough(shown, offered, fellowship, 0, offered.grain())
    and claiming.names_one_if_one_will_do(shown.leaves, offered, fellowship)
    and (fellowship.child_extension.adds_to_leave or children.never_both(shown))
}

// The list has the policy's documents for the application, and for exactly these grounds.
pub spec fn covers(evidence: [Evidence], kept: Grounds, fellowship: Fellowship) -> Bool {
  shown = documented(evidence, kept)
  evidence.first()?.subject == :application
    and (every item in evidence { item.has_its_documents(fellowship) })
    and is_permutation(shown.leaves, kept.leaves)
    and is_permutation(shown.jobs, kept.jobs)
    and shown.extensions == kept.extensions
}

spec fn Evidence.has_its_documents(self, fellowship: Fellowship) -> Bool {
  discounts = fellowship.discounts
  discount = match @subject {
    :application => return @documents == fellowship.documents
    :extension(_) => return @documents == fellowship.child_extension.documents
    :part_time(_) => discounts.part_time
    :leave(leave) => match leave.kind {
      :parental => discounts.parental
      :illness => discounts.illness
      :caregiving => discounts.caregiving
      :unemployment => discounts.unemployment
    }
  }

  discount is some(found) and @documents == found.documents
}

// What a funder sees, who's shown only this evidence.
pub spec fn documented(evidence: [Evidence], offered: Grounds) -> Grounds {
  Grounds {
    doctorate: offered.doctorate,
    round: offered.round,
    jobs: evidence.filter_map(item => item.job()),
    leaves: evidence.filter_map(item => item.leave()),
    extensions: evidence.filter_map(item => item.extension()),
  }
}

spec fn Evidence.job(self) -> Job? {
  if @subject is :part_time(job) { job } else { none }
}

spec fn Evidence.leave(self) -> Leave? {
  if @subject is :leave(leave) { leave } else { none }
}

spec fn Evidence.extension(self) -> Extension? {
  if @subject is :extension(extension) { extension } else { none }
}

// The documents that a report lists, which cover just enough of `offered` to win the round.
pub fn for_report(offered: Grounds, fellowship: Fellowship) -> List<Evidence> {
  require claiming.is_enough(offered, fellowship, 0)
  claim is_right(result, offered, fellowship)

  kept = claiming.to_win(offered, fellowship)
  evidence = for_grounds(kept, fellowship)
  proof {
    grain = offered.grain()
    claiming.can_stand_in(documented(evidence, offered), kept, offered, fellowship, 0, grain)
    claiming.no_child_is_shown_twice(documented(evidence, offered), offered, fellowship, 0, grain)
  }

  evidence
}

// The application and each of these grounds, with the policy's documents for them.
pub fn for_grounds(kept: Grounds, fellowship: Fellowship) -> List<Evidence> {
  claim covers(result, kept, fellowship)

  var evidence: List<Evidence> = [
    Evidence { subject: :application, documents: fellowship.documents },
  ]
  leaves = kept.leaves.sorted_by(leave => leave.from)
  for at, leave in leaves {
    invariant lists(evidence, leaves[..at], [], [], fellowship)

    discount = fellowship.discounts.for_leave(leave.kind) else panic("only a discount is offered")
    evidence.push(Evidence { subject: :leave(leave), documents: discount.documents })
  }

  jobs = kept.jobs.sorted_by(job => job.from)
  for at, job in jobs {
    invariant lists(evidence, leaves, jobs[..at], [], fellowship)

    discount = fellowship.discounts.part_time else panic("only a discount is offered")
    evidence.push(Evidence { subject: :part_time(job), documents: discount.documents })
  }

  extensions = kept.extensions
  for at, extension in extensions {
    invariant lists(evidence, leaves, jobs, extensions[..at], fellowship)

    documents = fellowship.child_extension.documents
    evidence.push(Evidence { subject: :extension(extension), documents })
  }

  evidence
}

spec fn lists(
  evidence: [Evidence],
  leaves: [Leave],
  jobs: [Job],
  extensions: [Extension],
  fellowship: Fellowship,
) -> Bool {
  evidence.first()?.subject == :application
    and (every item in evidence { item.has_its_documents(fellowship) })
    and evidence.filter_map(item => item.leave()) == leaves
    and evidence.filter_map(item => item.job()) == jobs
    and evidence.filter_map(item => item.extension()) == extensions
}
