// Who may see and do what. An export that takes `Staff` is for managers alone. Any other gets its
// rows from these functions, and doesn't test the user itself.
import server/backend { User }
import ./roles

pub fn is_manager(user: User) -> Bool { roles.is_manager(user.role) }
