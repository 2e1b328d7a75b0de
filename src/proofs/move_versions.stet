part of move_versions

pub proof fn past_versions_stay(before: State, after: State, id: Int, revision: Int) {
  require after.continues(before), revision <= before.revision
  claim versions_through(after, id, revision) == versions_through(before, id, revision)
  claim meaning.version_at(after, id, revision) == meaning.version_at(before, id, revision)

  same_members_sorted(
    versions_through(before, id, revision),
    versions_through(after, id, revision),
    (a, b) => a < b,
  )
}
