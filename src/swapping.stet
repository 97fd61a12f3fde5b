// Proves that a swap which isn't refused does both of its halves. The store saves nothing of one
// that is. Nothing calls this code. With these claims on the mutations themselves, the proofs of
// `State.rules` would go by them, and not by what the mutations do.
import server/backend { Tx, User }
import ./lines
import ./record { Record }
import ./review { listed_ids }
import ./saved/checklist { Wording }
import ./state { State }

// The outgoing line has left the list, the incoming one has gone last, and no other has moved.
spec fn is_swapped(before: State, after: State, id: Str, outgoing: Int, incoming: Int) -> Bool {
  listed_ids(after, id) == listed_ids(before, id).filter(other => other != outgoing) + [incoming]
}

pub fn for_new_line(
  user: User,
  edit db: State,
  edit tx: Tx,
  id: Text,
  wording: Wording,
  outgoing: Record,
) -> Int {
  claim if succeeds { is_swapped(old db, db, id, outgoing.id, result) }

  lines.add(user, edit db, edit tx, id, wording, outgoing)
}

pub fn for_retired_line(
  user: User,
  edit db: State,
  edit tx: Tx,
  id: Text,
  line_id: Int,
  outgoing: Record,
) {
  claim if succeeds { is_swapped(old db, db, id, outgoing.id, line_id) }

  lines.restore(user, edit db, edit tx, id, line_id, outgoing)
}
