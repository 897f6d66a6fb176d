// Who may see and do what. Queries and mutations ask here, and don't test the user themselves.
import calls
import server/backend { User }
import ./roles
import ./roles { Role }

// A caller whom a manager has let in. Only this module can make one, so nothing that needs one can
// skip the check, or ask as someone else.
pub check Member { pub readonly id: Text, role: Role }

pub fn member(user: User) -> Member {
  claim if succeeds { result.id == user.id and result.role.rank() == user.role }
  claim if user.role == Role.waiting.rank() { fails }

  role = roles.with_rank(user.role)
  if role is :waiting { fail calls.forbidden("The manager hasn't let you in yet.") }
  Member { id: user.id, role }
}
