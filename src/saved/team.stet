// The people who share a checklist, by user id. `members` doesn't include the owner.
pub data Team { owner: Text, members: List<Text> = [] }

pub fn Team.includes(self, user_id: Str) -> Bool { @owner == user_id or @members.has(user_id) }

pub fn Team.size(self) -> Int { @members.size + 1 }

pub fn Team.without(self, user_id: Str) -> Team {
  // The rule about leaving calls this too, so only this claim would notice a mistake in it.
  claim result.owner == @owner
  claim every person: Text {
    result.members.has(person) == (@members.has(person) and person != user_id)
  }

  Team { owner: @owner, members: @members.filter(member => member != user_id) }
}

// The old owner stays on as a member.
pub fn Team.led_by(self, user_id: Str) -> Team {
  // The rule about taking over calls this too, so only this claim would notice a mistake in it.
  claim result.owner == user_id
  claim every person: Text {
    result.members.has(person) == (person == @owner or (@members.has(person) and person != user_id))
  }

  Team { owner: user_id, members: @without(user_id).members + [@owner] }
}

// Anyone can choose any name, so the owner is also shown the address, which has been confirmed.
pub data JoinRequest { email: Text, at: Moment }
