// Who may do what. Everyone who has signed in may read everything, and the mutations ask these
// functions before they change it.
import server/backend { User }
import ./roles { Role }

pub fn is_chief(user: User) -> Bool { user.role >= Role.chief.rank() }
