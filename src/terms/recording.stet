part of recording

// Whether `after` has one more revision, made of just the plan's statements and version.
pub spec fn adds_plan(before: State, after: State, plan: Plan) -> Bool {
  after.revision == before.revision + 1
    and (every number: Int {
      after.versions.row(number)
        == if number == after.revision and plan.version is not none {
          plan.version
        } else {
          before.versions.row(number)
        }
    })
    and every key: StatementKey {
      after.statements.row(key)
        == if key.1 == after.revision
            and plan.statements.get(key.0)?.get(key.2) is some(statement) {
              some(statement)
            } else {
              before.statements.row(key)
            }
    }
}
