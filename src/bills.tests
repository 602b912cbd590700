// Helpers for the tests of statements. A line's figures are its booked days, fee, credited days and
// credit, as in "(30, 900, 10, 300)".
import server/scenarios { Reply }
import ./scenes { Ferry, fill_hotel }

fn figures_at(reply: Reply, path: Str) -> Text {
  names = ["booked_days", "fee_cents", "credited_days", "credit_cents"]
  "({names.map(name => reply.json_at("{path}.{name}")).join(", ")})"
}

pub fn lines_of(reply: Reply) -> List<Text> {
  List.filled_by(reply.int_at("lines.size"), at => figures_at(reply, "lines.{at}"))
}

fn corrections_of(reply: Reply) -> List<Text> {
  List.filled_by(reply.int_at("corrections.size"), at => {
    "{reply.int_at("corrections.{at}.corrects")} by {figures_at(reply, "corrections.{at}")}"
  })
}

pub fn expect_stated(reply: Reply, lines: [Text], corrections: [Text], total: Int) {
  expect lines_of(reply) == lines
  expect corrections_of(reply) == corrections
  expect reply.int_at("total_cents") == total
}

// Each has been billed 900 cents, through day -71.
pub fn bill_two_clients() -> List<Ferry> {
  List.filled_by(2, _ => {
    (ferry, _) = fill_hotel()
    _ = ferry.bill(through: -71, from: -100)
    ferry
  })
}
