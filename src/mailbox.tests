// How a scene reads the mail that residents are sent.
import server/scenarios { OutgoingCall, checkpoint, wait }

// `sent` has one call for each recipient of each mail, with the oldest first.
pub data Mail { sent: List<OutgoingCall> }

// Takes the step, and returns the mail that it brings. Mail goes out in the background, so this
// waits before the step for any that's still on its way, and again afterward.
pub fn mail_during(patience: Duration = 30s, step: fn()) -> Mail {
  wait(patience)
  since = checkpoint()
  step()
  wait(patience)
  Mail { sent: since.outgoing_calls("MAIL") }
}

pub fn Mail.to(self, name: Str) -> List<OutgoingCall> {
  @sent.filter(it => it.text.starts_with("MAIL {name}@example.com"))
}

// A mail begins as "Sidewalk at 14 Elm Street: Fri, Apr 2, 2027." does.
pub fn Mail.first_lines(self, name: Str) -> List<Text> {
  @to(name).map(it => Text(it.body.lines()[0]))
}

// The answer to "when?" in each mail to them, which is its first line without the patch.
pub fn Mail.dates(self, name: Str) -> List<Text> {
  @first_lines(name).map(line => Text(line.cut_text(": ").1 else line))
}

// The answer to "why?" in each mail to them.
pub fn Mail.reasons(self, name: Str) -> List<Text> { @to(name).map(it => Text(it.body.lines()[2])) }
