// Why assigning a story that's just been added is judged as one more job for its reporter.
part of put_back

pub proof fn one_more_job(
  before: Board,
  added: Board,
  id: Id<Story>,
  change: Reassignment,
  reporter: Id<Reporter>,
  now: Minute,
) {
  require added.stories.get(id) is some(story)
    and story.reporter is none
    and story.count is none
    and added.stories.values == before.stories.values + [story]
  require added.stories.position_of(id) == before.stories.size()
  require change.leaver is none and every other: Id<Story> {
    change.takers.get(other) == if other == id { some(reporter) } else { none }
  }

  spec story = added.stories.at(id)
  spec after = reassigned(added.stories, change, now)
  claim jobs_of(after, reporter, now)
    == jobs_of(before.stories, reporter, now)
      + [Job { deadline: story.brief.deadline, work: story.brief.work }]

  prove after.values == before.stories.values + [Story { ..story, reporter }]
}
