// Who may do what. Everyone in the staff file may read the whole register, so an auditor needs no
// role. A route that writes takes one of the callers below.
import error
import server/http { SignedIn }
import server/verbs { NoDatabase }

// The number that stands for the role in the staff file.
pub const clerk_role = 1

pub check Clerk { pub readonly caller: SignedIn<Text> }

pub Clerk is verbs.Caller<Text> {
  checks = ["clerk"]
  fn admit(take by: SignedIn<Text>, _given: (), edit _tx: NoDatabase) -> Clerk {
    if by.role != clerk_role { fail error.forbidden("Only a clerk may do this.") }
    Clerk { caller: by }
  }
}
