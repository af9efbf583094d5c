// Each scene starts the server on data that an earlier release saved.
import test_tabs { css }
import server/members
import server/private_rows { Private }
import server/saved_state
import server/scenarios { checkpoint, kill, run_command, start, stored_rows }
import server/store
import ../share/bookings { Booking }
import ../share/holds { Facts }
import ../share/places { Spot }
import ./account { signed_in }
import ./desk
import ./helpers { day, events, headline, on, summary }
import ./mailbox { mail_during }
import ./main { play_before_start }
import ./records { Report, Request }
import ./requests

with scenarios

// It has no rules, so it can save what an earlier release could.
type LaxState {
  requests: store.Table<Int, Request> = store.Table(),
  reports: store.Table<(Int, Text), Private<Report>> = store.Table(),
}

LaxState is store.Tables

LaxState is saved_state.Stored {
  keeps_members = true

  fn rules(_before: LaxState, _after: LaxState, edit _tx: saved_state.Tx) {}
}

// A request that the earlier release saves, with the name of its one reporter.
data OldRequest { id: Int, reporter: Text, spot: Spot, made_on: Day, booked_for: Day? = none }

fn OldRequest.save(self, edit db: LaxState, user_id: Str) {
  var request = Request { spot: @spot, reported_on: @made_on, max_wait: 90 }
  if @booked_for is some(booked_day) {
    basis = Facts {
      reported_on: @made_on,
      max_wait: 90,
      settling_days: 21,
      is_hazardous: false,
      digs: [],
    }

    request.booking = Booking { day: booked_day, basis, note: "" }
  }

  db.requests.insert(@id, request)
  words = Report { name: @reporter, made_on: @made_on, description: "On {@spot.street}", phone: "" }
  db.reports.insert((@id, user_id), Private(user_id, words))
}

// Gives each reporter an account, and saves their requests.
fn earlier_release(old_requests: [OldRequest]) -> u8 {
  lax = saved_state.Database<LaxState>.new()
  {
    with saved_state.Store = lax.open(state.store_options) {
      for name in Set.of(old_requests.map(it => it.reporter)) {
        (email, password) = ("{name}@example.com", members.hash_password("a-password", lax))
        lax.change(no_caller(), (db, tx) => {
          member = members.add_account(edit tx, email, password, lax)
          members.confirm_address(edit tx, member.id, email, members.allowed_by_app(), lax)
          for request in old_requests {
            if request.reporter == name { request.save(edit db, member.id) }
          }
        })
      }
    }
  } catch failure {
    panic("{failure}")
  }

  0
}

// The scene starts the server itself, so that it can read what happens then.
fn play_on_old_data(old_requests: [OldRequest], scene: fn()) {
  play_before_start(
    _ => earlier_release(old_requests),
    () => {
      expect run_command("", program: "earlier").exit_code == 0
      scene()
    },
  )
}

test "open requests whose streets have come to match are merged as the server starts" {
  made_on = day("02-26")
  triplets = [
    OldRequest { id: 1, reporter: "ann", spot: on("Route 9A", 14), made_on },
    OldRequest {
      id: 2,
      reporter: "ann",
      spot: on("Route 9-A", 14),
      made_on,
      booked_for: day("03-05"),
    },
    OldRequest { id: 3, reporter: "ann", spot: on("Route 9 A", 14), made_on },
  ]
  play_on_old_data(triplets, () => {
    since = checkpoint()
    mail = mail_during(() => start([]))
    admin = signed_in("admin")
    expect admin.send(Server.desk.open_requests()).map(it => it.id) == [1]
    expect [2, 3].all(id => summary(admin, id).stage() is :merged)
    expect admin.send(Server.requests.details(1)).reports.map(it => it.description)
      == ["On Route 9A\n\nOn Route 9-A\n\nOn Route 9 A"]
    expect mail.first_lines("ann").last() == "Sidewalk at 14 Route 9A: Fri, Mar 5, 2027."
    expect since.was_logged("merged request 3 into 1")
  })
}

fn reported_today(id: Int, reporter: Str, spot: Spot, booked_for: Day?) -> OldRequest {
  OldRequest { id, reporter, spot, made_on: day("03-01"), booked_for }
}

test "twins keep the sooner booking and mail each reporter once, and a second start does nothing"
    with test_tabs {
  old_requests = [
    reported_today(1001, "ann", on("Route 9A", 14), day("03-10")),
    reported_today(1002, "bo", on("Route 9-A", 14), day("03-05")),
    reported_today(1003, "cy", on("Route 9-A", 16), day("03-08")),
  ]
  play_on_old_data(old_requests, () => {
    mail = mail_during(() => start([]))
    (admin, bo, cy) = (signed_in("admin"), signed_in("bo"), signed_in("cy"))
    expect headline(signed_in("ann"), 1001) == "Fri, Mar 5, 2027"
    fates: List<Text> = [
      "Request 1001's booking for Wed, Mar 10, 2027 dropped in the merge",
      "Request 1002's booking for Fri, Mar 5, 2027 kept in the merge",
    ]
    expect events(admin, 1001) == fates
    expect events(admin, 1002)[1..] == fates + ["Merged"]
    for name in ["ann", "bo"] {
      expect mail.first_lines(name) == ["Sidewalk at 14 Route 9A: Fri, Mar 5, 2027."]
    }

    tab = bo.open_tab("/requests/1002")
    expect tab.address() == "/requests/1001" and tab.has_text(css("hgroup"), "Request 1001,")
    expect summary(cy, 1003).spot == on("Route 9-A", 16) and events(cy, 1003).is_empty()
    expect headline(cy, 1003) == "Mon, Mar 8, 2027" and mail.to("cy").is_empty()

    before = (stored_rows("requests"), stored_rows("reports"))
    kill()
    expect mail_during(() => start([])).sent.is_empty()
    expect (stored_rows("requests"), stored_rows("reports")) == before
  })
}
