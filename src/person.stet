// The people who take part in a destruction.
import json { Json }
import ./labels { Code }

// Each person has one role, so nobody can sign for a box in two capacities.
pub type Role = officer | approver(department: Code) | counsel | witness
pub Role is Json

pub data Person { name: Text, role: Role }

// Who did something, and when.
pub data Stamp { name: Text, at: Moment }
pub Stamp is Json

// The administrator's rank in server/members. They hand out roles, and need none themselves.
pub const administrator_rank = 1
