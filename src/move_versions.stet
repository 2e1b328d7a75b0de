// Looks up the saved versions of a household move. Each amendment or withdrawal adds one.
part proofs/move_versions

import ./state { State, Version }
import ./terms/meaning

// The revisions, up to this one, that recorded a version of the household move.
pub fn versions_through(state: State, id: Int, revision: Int) -> List<Int> {
  claim result.strictly_sorted((a, b) => a < b)
  claim every number: Int {
    result.has(number) == (number <= revision and meaning.is_version_of(state, id, number))
  }

  state.versions.all_with_key(it => it.id, id).through(revision).keys()
}

// The household move's latest version at this revision.
pub fn version_at(state: State, id: Int, revision: Int) -> Version? {
  claim result == meaning.version_at(state, id, revision)

  state.versions.get(try last_changed(state, id, revision))
}

// The revision of that version.
pub fn last_changed(state: State, id: Int, revision: Int) -> Int? {
  claim result == meaning.last_changed(state, id, revision)

  versions_through(state, id, revision).last()
}
