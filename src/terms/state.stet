// What holds of the stored data, and how a later state compares with an earlier one.
part of state

// Whether the resident went by this name at this revision. It's the first that a later revision
// replaced, or else the one that they still have.
pub spec fn State.was_called(self, resident: Str, name: Str, revision: Int) -> Bool {
  (any number: Int {
    revision < number and @former_names.row((resident, number)) == name and every sooner: Int {
      if revision < sooner < number { @former_names.row((resident, sooner)) is none }
    }
  })
    or (@residents.row(resident)?.name == name and every number: Int {
      if revision < number { @former_names.row((resident, number)) is none }
    })
}

spec fn State.are_former_names_past(self) -> Bool {
  every key: (ResidentId, Int) {
    if @former_names.row(key) is not none { key.1 <= @revision }
  }
}

spec fn State.keeps_names_of(self, earlier: State) -> Bool {
  every id: ResidentId {
    every name: Text {
      every revision: Int {
        if revision <= earlier.revision and earlier.was_called(id, name, revision) {
          @was_called(id, name, revision)
        }
      }
    }
  }
}

// The revisions are numbered from 1 with no gaps, in the order of their days, and each statement,
// version or former name is part of one.
pub spec fn State.is_valid(self) -> Bool {
  @revision >= 0
    and @are_former_names_past()
    and (every number: Int {
      (@revisions.row(number) is not none) == (1 <= number <= @revision)
    })
    and (every number: Int {
      if @revisions.row(number) is some(row) { row.day <= @today }
    })
    and (every earlier: Int {
      every later: Int {
        if earlier < later
            and @revisions.row(earlier) is some(a)
            and @revisions.row(later) is some(b) {
          a.day <= b.day
        }
      }
    })
    and (every key: StatementKey {
      if @statements.row(key) is not none { 1 <= key.1 <= @revision }
    })
    and (every number: Int {
      if @versions.row(number) is not none { 1 <= number <= @revision }
    })
}

// This state has all of the earlier one's past, and has added nothing to its revisions or its
// closed days.
pub spec fn State.continues(self, earlier: State) -> Bool {
  earlier.revision <= @revision
    and earlier.today <= @today
    and (every id: ResidentId {
      earlier.residents.row(id) is none or @residents.row(id) is not none
    })
    and (if earlier.are_former_names_past() {
      @are_former_names_past() and @keeps_names_of(earlier)
    })
    and (every id: AddressId {
      earlier.addresses.row(id) is none or identical(@addresses.row(id), earlier.addresses.row(id))
    })
    and (every key: StatementKey {
      if key.1 <= earlier.revision { identical(@statements.row(key), earlier.statements.row(key)) }
    })
    and (every number: Int {
      if number <= earlier.revision {
        identical(@versions.row(number), earlier.versions.row(number))
      }
    })
    and (every number: Int {
      identical(@revisions.row(number), earlier.revisions.row(number))
        or (earlier.revisions.row(number) is none
          and @revisions.row(number) is some(added)
          and earlier.today <= added.day)
    })
}
