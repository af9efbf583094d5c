// What the server saves. Rows are held in memory, and each change is synced to a log on disk before
// the reply is sent. The lookups are in state/, and the rules for a change are in rules/.
import server/members
import server/private_rows { Private }
import server/saved_state
import server/store
import ../share/days { Day }
import ../share/holds { DigDates, Facts }
import ../share/pauses { Pause }
import ../share/places { Spot, Surface }
import ../share/progress { Outcome, Summary }
import ./access
import ./allowance { Tally }
import ./news
import ./records {
  Dig, DigIndexes, HazardMark, Name, Note, PauseIndexes, Policy, Report, ReportIndexes, Request,
  RequestIndexes, SavedPause,
}
import ./roles { Role }
import ./rules

part state/requests, state/digs, state/capacity, state/summaries

pub type State {
  pub names: store.Table<Text, Name> = store.Table(),  // by user id
  pub policy: Policy = Policy {},
  pub requests: store.Table<Int, Request, store.InMemory, RequestIndexes> = store.Table(),

  // The key is the request's id and the reporter's.
  pub reports: store.Table<(Int, Text), Private<Report>, store.InMemory, ReportIndexes> =
    store.Table(),

  // The key is the id of the request that was marked, and how many marks it had before.
  pub hazard_marks: store.Table<(Int, Int), Private<HazardMark>> = store.Table(),

  pub digs: store.Table<Int, Dig, store.InMemory, DigIndexes> = store.Table(),
  pub dig_notes: store.Table<Int, Private<Note>> = store.Table(),  // by the dig's id
  pub tallies: store.Table<Text, Tally> = store.Table(),           // by user id
  pub pauses: store.Table<Int, SavedPause, store.InMemory, PauseIndexes> = store.Table(),

  // Requests and digs are numbered, so that people can quote one over the phone.
  pub last_request_id: Int = 1000,
  pub last_dig_id: Int = 0,
  pub last_pause_id: Int = 0,
  last_closing_number: Int = 0,
}

pub State is store.Tables

pub const database = saved_state.Database<State>.new()

// Users sign in with an email address that they've shown is theirs. Their session is in a cookie.
pub const store_options: saved_state.Options = saved_state.Options {
  members: members.Options {
    token_transport: :cookie,
    names: :confirmed_emails,
    // So that an admin who leaves can be removed by another.
    top_role: Role.admin.rank(),
  },
}

pub State is saved_state.Stored {
  keeps_members = true
  keeps_jobs = true
  staff_role = Role.coordinator.rank()  // The lowest rank for an export that takes `Staff`.

  fn add_to_change(before: State, edit after: State, edit tx: saved_state.Tx) {
    allowance.count(before, edit after, tx)
    news.add_to_outbox(before, after, edit tx)
  }

  // This runs after every change, whichever mutation, job or sign-up made it. If a rule is broken,
  // nothing is saved.
  fn rules(before: State, after: State, edit tx: saved_state.Tx) {
    // A new table won't compile until it's listed here, as a reminder to give it a rule.
    State {
      names: _,
      policy: _,
      requests: _,
      reports: _,
      hazard_marks: _,
      digs: _,
      dig_notes: _,
      tallies: _,
      pauses: _,
      last_request_id: _,
      last_dig_id: _,
      last_pause_id: _,
      last_closing_number: _,
    } = after

    rules.check_permissions(before, after, edit tx)
    rules.check_records(before, after, edit tx)
    rules.check_merges(before, after, edit tx)
    rules.check_bookings(before, after, edit tx)

    // A function passes the `proved require` lines of those it calls on to its own callers only if
    // it has one too. So this line is what has each rule proved of every change.
    proved require true
  }
}
