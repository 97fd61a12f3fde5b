// Who is on a checklist's team. People ask to join by its link, and the owner lets them in.
import calls
import server/backend { Tx, User }
import server/members { Members }
import ./access
import ./account { name_of }
import ./saved/team { JoinRequest }
import ./state { database, State }

// ## For someone who has the link

pub type Standing = outside | waiting | member
pub data Invitation { owner_name: Text, standing: Standing }

export query invitation(user: User, db: State, id: Text) -> Invitation {
  team = access.team_behind_link(db, id)
  standing: Standing = if team.includes(user.id) {
    :member
  } else if db.requests.has((id, user.id)) {
    :waiting
  } else {
    :outside
  }

  Invitation { owner_name: name_of(db, team.owner), standing }
}

export mutation ask_to_join(user: User, edit db: State, edit tx: Tx, id: Text) {
  if access.team_behind_link(db, id).includes(user.id) { return }
  email = tx.members.get(user.id)?.name else fail calls.refusal(:signed_out)
  access.spend_allowance(edit db, user.id, tx.now)
  access.save_request(edit db, user, id, JoinRequest { email, at: tx.now })
}

export mutation cancel_request(user: User, edit db: State, id: Text) {
  db.requests.remove((id, user.id))
}

// ## For the team

pub data Teammate { key id: Text, name: Text, is_owner: Bool, is_me: Bool }
pub data Applicant { key id: Text, name: Text, email: Text, asked_at: Moment }

// `waiting` is empty for all but the owner.
pub data Roster { teammates: List<Teammate>, waiting: List<Applicant> }

export query roster(user: User, db: State, id: Text) -> Roster {
  // The applicants come with their email addresses.
  claim if succeeds and not result.waiting.is_empty() { db.teams.row(id)?.owner == user.id }

  me = access.member(db, user, id)
  var everyone: List<Text> = [me.team.owner]
  everyone.extend(me.team.members)
  Roster {
    teammates: everyone.map(person => Teammate {
      id: person,
      name: name_of(db, person),
      is_owner: person == me.team.owner,
      is_me: person == me.id,
    }),
    waiting: me.requests(db).map(((person, request)) => Applicant {
      id: person,
      name: name_of(db, person),
      email: request.email,
      asked_at: request.at,
    }),
  }
}

export mutation let_in(user: User, edit db: State, id: Text, person: Text) {
  var team = access.owner(db, user, id).team
  if team.includes(person) { return }
  if not db.requests.has((id, person)) { fail calls.invalid("They're no longer asking to join.") }
  db.requests.remove((id, person))
  team.members.push(person)
  db.teams.put(id, team)
}

export mutation turn_away(user: User, edit db: State, id: Text, person: Text) {
  if access.owner(db, user, id).team.includes(person) {
    fail calls.invalid("They've already been let in. You can remove them from the team.")
  }

  db.requests.remove((id, person))
}

// What they've marked and reported stays, under their name.
export mutation remove(user: User, edit db: State, id: Text, person: Text) {
  team = access.owner(db, user, id).team
  if person == team.owner { fail calls.invalid(owner_must_stay) }
  db.teams.put(id, team.without(person))
}

export mutation leave(user: User, edit db: State, id: Text) {
  me = access.member(db, user, id)
  if me.is_owner() { fail calls.invalid(owner_must_stay) }
  db.teams.put(id, me.team.without(me.id))
}

const owner_must_stay = "Make someone else the owner before you leave."

export mutation hand_over(user: User, edit db: State, edit tx: Tx, id: Text, person: Text) {
  me = access.owner(db, user, id)
  if not me.team.members.has(person) {
    fail calls.invalid("Choose someone else who is on the team.")
  }

  if tx.members.get(person)?.disabled != false {
    fail calls.invalid("Their account has been disabled. Choose someone else.")
  }

  db.teams.put(id, me.team.led_by(person))
}

// A query that takes `db` can't read accounts, so this isn't part of the roster.
export query may_take_over(user: User, id: Text) -> Bool {
  is_offered_takeover(user, database.state(), database.members(), id)
}

pub fn is_offered_takeover(user: User, db: State, accounts: Members, id: Str) -> Bool {
  access.member(db, user, id).may_take_over(accounts)
}

export mutation take_over(user: User, edit db: State, edit tx: Tx, id: Text) {
  me = access.member(db, user, id)
  if not me.may_take_over(tx.members) {
    fail calls.forbidden(
      "{name_of(db, me.team.owner)} owns this checklist and can sign in, so it can't be taken over."
    )
  }

  // Their own account may have been disabled while this request waited for its turn.
  if tx.members.get(me.id)?.disabled != false { fail calls.refusal(:signed_out) }
  db.teams.put(id, me.team.led_by(me.id))
}
