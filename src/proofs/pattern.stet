// Laws about how often a pattern has each part.

part of pattern

pub proof fn Pattern.equals_by_counts(self, other: Pattern) {
  require every part: Int {
    if part > 0 { @count_of(part) == other.count_of(part) }
  }

  claim self == other

  prove every i, run in @runs { other.runs.has(run) } by { @has_same_run(other, i) }
  prove every i, run in other.runs { @runs.has(run) } by { other.has_same_run(self, i) }

  same_members_sorted(@runs, other.runs, (a, b) => a.part > b.part)
}

proof fn Pattern.has_same_run(self, other: Pattern, at: Int) {
  require 0 <= at < @runs.size, @count_of(@runs[at].part) == other.count_of(@runs[at].part)
  claim other.runs.has(@runs[at])

  @count_of_run(at)
  if other.runs.find_where(run => run.part == @runs[at].part) is some(found) {
    other.count_of_run(found)
  }
}

pub proof fn Pattern.count_after_growing(
  self,
  at: Int,
  before: Pattern,
  part: Int,
  count: Int,
  any_part: Int,
) {
  require @grew_at(at, before, part, count)
  claim @count_of(any_part) == before.count_of(any_part) + if any_part == part { count } else { 0 }
}

pub proof fn Pattern.count_of_run(self, at: Int) {
  require 0 <= at < @runs.size
  claim @count_of(@runs[at].part) == @runs[at].count
}
