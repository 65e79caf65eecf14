// Writes a report for people to read, or as JSON.
import json
import printf
import time
import unicode
import ./chain { Cancellation, Signature, Signer }
import ./desks { Progress, Waiting }
import ./history { RefusedEvent, Report }
import ./request { OpenAction, Rejection }

type Row = List<Text>

// RFC 3339 has no year after 9999, so a later time is clamped, as it is in the text.
fn printable(moment: Moment) -> Moment { time.Timestamp.of(moment).moment() }

pub fn report_json(report: Report) -> Text {
  waiting = report.waiting.map(each => Waiting {
    ..each,
    due: printable(each.due),
    off_until: each.off_until.map(printable),
  })

  json.pretty(json.encode(Report { ..report, waiting })) + "\n"
}

pub fn report_text(report: Report) -> Text {
  var text = printf.replace_control_chars(headline(report)) + "\n"
  if report.later_events > 0 {
    text += "That leaves out {report.later_events.with_noun("later event", "later events")}.\n"
  }

  if report.rejection is some(rejection) {
    text += section("Rejected by", [rejection_row(rejection)])
  }

  text += section("Waiting on", report.waiting.map(waiting_row))
  text += section("Steps", report.steps.map(step_row))
  text += section("Valid signatures", report.signatures.map(signature_row))
  text += section("Cancelled signatures", report.cancellations.map(cancellation_row))
  text += section("Open actions", action_rows(report.actions))
  text += section("Refused events", report.refused.map(refusal_row))
  text
}

fn headline(report: Report) -> Text {
  subject = match report.purchase {
    some(purchase) => "request for {purchase.amount.text().with_commas()} ({purchase.category})"
    none => "request"
  }

  state = if report.status == :draft { "a draft" } else { report.status.name }
  "As of {time_text(report.as_of)}, {report.requester}'s {subject} is {state}."
}

// format_table replaces control characters, so a name can't forge a line of the report.
fn section(title: Str, rows: [Row]) -> Text {
  if rows.is_empty() { return "" }
  "\n{title}\n" + unicode.format_table(rows, []).lines().map(line => "  {line}\n").join("")
}

fn time_text(moment: Moment) -> Text { "{time.Timestamp.of(moment)}" }

fn signer_text(signer: Signer) -> Text {
  principal = signer.on_behalf_of else return signer.person
  "{signer.person} for {principal}"
}

fn rejection_row(rejection: Rejection) -> Row {
  [signer_text(rejection.signer), "{rejection.step}", time_text(rejection.at)]
}

fn waiting_row(waiting: Waiting) -> Row {
  var remarks: List<Text> = ["due {time_text(waiting.due)}"]
  if waiting.is_overdue { remarks.push("overdue") }
  if waiting.off_until is some(start) { remarks.push("off until {time_text(start)}") }
  if waiting.is_away { remarks.push("away with no stand-in") }
  for index in 1..waiting.trail.size {
    remarks.push("left {waiting.trail[index - 1].person} as {waiting.trail[index].reason.name}")
  }

  [signer_text(waiting.approver), "{waiting.step}", remarks.join(", ")]
}

fn step_row(progress: Progress) -> Row {
  var state: Text = if progress.state == :unfillable {
    "nobody can fill it"
  } else {
    progress.state.name
  }

  if progress.owner is some(owner) and owner != progress.step.person() {
    state += ", given to {owner}"
  }

  ["{progress.step}", state]
}

fn signature_row(signature: Signature) -> Row {
  var amount = signature.amount.text().with_commas()
  if signature.up_to is some(ceiling) { amount += " up to {ceiling.text().with_commas()}" }

  [signer_text(signature.signer), "{signature.step}", amount, time_text(signature.at)]
}

fn cancellation_row(cancellation: Cancellation) -> Row {
  var row = signature_row(cancellation.signature)
  row.push("{cancellation.reason.message} at {time_text(cancellation.at)}")
  row
}

fn action_rows(actions: [OpenAction]) -> List<Row> {
  var by_person = Map<Text, List<Text>>()
  for action in actions {
    by_person.get_or_insert(action.person, []).push(action_text(action))
  }

  by_person.map((person, texts) => [person, texts.join(", ")])
}

fn action_text(open: OpenAction) -> Text {
  var text: Text = if open.action == :amend { "edit" } else { open.action.name }
  if open.step is some(step) { text += " {step}" }
  if open.on_behalf_of is some(principal) { text += " for {principal}" }
  text
}

fn refusal_row(refused: RefusedEvent) -> Row {
  ["event {refused.event}", refused.by, refused.reason.message]
}
