// The people who share a checklist, by user id. `members` doesn't include the owner.
pub data Team { owner: Text, members: List<Text> = [] }

pub fn Team.includes(self, user_id: Str) -> Bool { @owner == user_id or @members.has(user_id) }

pub fn Team.size(self) -> Int { @members.size + 1 }
