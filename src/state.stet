// What the server saves, and the rules that it follows. Rows are held in memory, and each change is
// synced to a log on disk before the reply is sent.
import server/members
import server/saved_state
import server/store
import ../share/days { Day }
import ../share/holds { MaxWait }
import ../share/places { Spot }
import ./access
import ./roles { Role }

// A form shows the message that follows each `where`.
pub type UserName = Text
  where not it.is_blank() and it.char_count() <= 100, "Enter a name of up to 100 characters."

// One patch to restore.
pub data Request { spot: Spot, reported_on: Day, max_wait: MaxWait = 90, is_hazardous: Bool }

pub type State {
  pub names: store.Table<Text, UserName> = store.Table(),  // by user id
  pub requests: store.Table<Int, Request> = store.Table(),

  // Requests are numbered, so that people can quote one over the phone.
  pub last_request_id: Int = 1000,
}

pub State is store.Tables

pub const database = saved_state.Database<State>.new()

// Users sign in with an email address that they've shown is theirs. Their session is in a cookie.
pub const store_options: saved_state.Options = saved_state.Options {
  members: members.Options {
    token_transport: :cookie,
    names: :confirmed_emails,
    // So that an admin who leaves can be removed by another.
    top_role: Role.admin.rank(),
  },
}

pub State is saved_state.Stored {
  keeps_members = true
  keeps_jobs = true
  staff_role = Role.coordinator.rank()  // The lowest rank for an export that takes `Staff`.

  // This runs after every change, whichever mutation, job or sign-up made it. If a rule is broken,
  // nothing is saved.
  fn rules(before: State, after: State, edit tx: saved_state.Tx) {
    State { names, requests, last_request_id: _ } = after

    only_own_name = names.all_changes(before.names, (member_id, _, _) => member_id == tx.user_id)
    tx.guard_rule(
      "only a coordinator can set someone else's name",
      only_own_name or access.coordinates(tx.role),
    )

    stays = requests.all_changes(before.requests, (_, _, request) => request is not none)
    kept_requests = tx.keeps_rule("a request is never deleted", stays)
    proved require kept_requests
  }
}
