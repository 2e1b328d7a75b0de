// Who may do what. Everyone in the staff file may read the whole register, so an auditor needs no
// role. A route that writes takes one of the callers below.
import error
import server/http { SignedIn }
import server/verbs { NoDatabase }

// The numbers that stand for the roles in the staff file. A registrar isn't also a clerk.
pub const clerk_role = 1
pub const registrar_role = 2

pub check Clerk { pub readonly caller: SignedIn<Text> }

pub Clerk is verbs.Caller<Text> {
  checks = ["clerk"]
  fn admit(take by: SignedIn<Text>, _given: (), edit _tx: NoDatabase) -> Clerk {
    check_clerk(by.role)
    Clerk { caller: by }
  }
}

pub fn check_clerk(role: Int) {
  if role != clerk_role { fail error.forbidden("Only a clerk may do this.") }
}

pub check Registrar { pub readonly caller: SignedIn<Text> }

pub Registrar is verbs.Caller<Text> {
  checks = ["registrar"]
  fn admit(take by: SignedIn<Text>, _given: (), edit _tx: NoDatabase) -> Registrar {
    check_registrar(by.role)
    Registrar { caller: by }
  }
}

pub fn check_registrar(role: Int) {
  if role != registrar_role { fail error.forbidden("Only a registrar may do this.") }
}
