// Who may see and change a booking, and remove an account. The routes that change the fleet take a
// `Staff` caller.
import error
import server/http
import server/members
import server/private_rows { Private }
import server/saved_state { Tx }
import ./state { Booking, State, database, manager_role }

// Who is asking. Only this module can make one.
pub check Viewer { pub readonly id: Text, pub readonly is_manager: Bool }

pub fn viewer_for(caller: http.SignedIn<Text>) -> Viewer {
  claim result.id == caller.id and result.is_manager == (caller.role >= 1)

  Viewer { id: caller.id, is_manager: caller.role >= manager_role }
}

// Who a change is for, which a handler can't set.
pub fn writer_for(tx: Tx) -> Viewer {
  claim result.id == tx.user_id and result.is_manager == (tx.role >= 1)

  Viewer { id: tx.user_id, is_manager: tx.role >= manager_role }
}

pub fn read_booking(viewer: Viewer, stored: Private<Booking>) -> Booking? {
  claim (result is not none) == (viewer.is_manager or stored.owner == viewer.id)

  stored.read(private_rows.read_as(if viewer.is_manager { stored.owner } else { viewer.id }))
}

// Returns a booking and its employee's id. Someone else's gets 404, as if it didn't exist.
pub fn booking(state: State, viewer: Viewer, id: Str) -> (Text, Booking) {
  stored = error.found(state.bookings.get(id))
  (stored.owner, error.found(read_booking(viewer, stored)))
}

// Removes an employee or a manager. Whoever does it is still a manager in this very change, and is
// someone else, so there's always one left.
pub fn remove_account(edit tx: Tx, id: Str) {
  claim before members.remove_account(_, removed, _, _) {
    removed == id
      and removed != old tx.user_id
      and (old tx.members).get(old tx.user_id) is some(remover)
      and remover.role >= 1
  }

  is_manager = tx.members.get(tx.user_id) is some(remover) and remover.role >= manager_role
  if not is_manager or id == tx.user_id { fail error.forbidden(code: "outranked") }

  // `members.as_staff` wouldn't cover another manager.
  members.remove_account(edit tx, id, members.allowed_by_app(), database)
}
