// Who may see and do what. Queries and mutations get their rows from these functions, and don't
// test the user themselves.
import ./roles { Role }

pub fn works_here(rank: Int) -> Bool { rank >= Role.crew.rank() }
pub fn coordinates(rank: Int) -> Bool { rank >= Role.coordinator.rank() }
