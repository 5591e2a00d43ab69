// Writes a Settlement for people to read.
import makegood { Assessment, Balance, CreditNote, Fault, Given, MakeGood, Replacement, Rupees }
import makegood { Settlement, Status }
import printf
import unicode { format_table }
import ../money { rupees }

// `given` is the settled campaign's. The parts about it are left out unless it lists a make-good or
// a credit.
pub fn text(settlement: Settlement, given: Given) -> Text {
  shows_given = not given.make_goods.is_empty() or not given.credit.is_empty()
  title = "Order {settlement.order} for {settlement.advertiser}, as of {settlement.as_of}"
  var sections: List<Text> = [
    printf.replace_control_chars(title) + "\n",
    "Placements\n" + placements(settlement.assessments),
  ]

  if shows_given {
    sections.push("Earlier make-goods\n" + make_goods(settlement.make_goods))
    sections.push("Districts\n" + districts(settlement.districts))
  }

  sections.push("Replacement schedule\n" + replacements(settlement.replacements))
  sections.push("Credit note\n" + credits(settlement.credit_note))
  sections.push(totals(settlement, shows_given))
  sections.join("\n")
}

fn placements(assessments: [Assessment]) -> Text {
  var rows: List<List<Text>> = [["Id", "Edition", "Share", "Lost", "Shortfall", "What ran"]]
  for item in assessments {
    rows.push([
      item.placement,
      item.edition,
      rupees(item.share),
      "{item.lost_percent}%",
      rupees(item.shortfall),
      what_ran(item.status, item.days_early, item.faults, item.top_up),
    ])
  }

  format_table(rows, [:left, :left, :right, :right, :right])
}

fn make_goods(items: [MakeGood]) -> Text {
  if items.is_empty() { return "None\n" }

  var rows: List<List<Text>> = [
    ["Id", "Edition", "Date", "Value", "Lost", "Counts for", "What ran"],
  ]
  for item in items {
    rows.push([
      item.id,
      item.edition,
      "{item.date}",
      rupees(item.value),
      "{item.lost_percent}%",
      rupees(item.counts_for),
      what_ran(item.status, item.days_early, item.faults),
    ])
  }

  format_table(rows, [:left, :left, :left, :right, :right, :right])
}

fn districts(balances: Map<Text, Balance>) -> Text {
  if balances.is_empty() { return "None\n" }

  var rows: List<List<Text>> = [["District", "Shortfall", "Given", "Still owed", "Overpaid"]]
  for district, item in balances {
    rows.push([
      district,
      rupees(item.shortfall),
      rupees(item.given),
      rupees(item.still_owed),
      rupees(item.overpaid),
    ])
  }

  format_table(rows, [:left, :right, :right, :right, :right])
}

fn what_ran(status: Status, days_early: Int, faults: [Fault], top_up: Rupees = 0) -> Text {
  outcome: Text = match status {
    :pending => "not due yet"
    :missed => "never ran"
    :after_event => "ran after the event"
    :printed if faults.is_empty() => "no fault"
    :printed => faults.map(fault => "{describe(fault)} ({fault.percent}%)").join(", ")
  }

  early = if days_early > 0 { "{days_early.with_noun("day", "days")} early, " } else { "" }
  topped_up = if top_up > 0 { ", topped up by {rupees(top_up)}" } else { "" }
  "{early}{outcome}{topped_up}"
}

fn describe(fault: Fault) -> Text {
  match fault.kind {
    :late => "{fault.degree.with_noun("day", "days")} late"
    :small if fault.degree == 0 => "under 1% small"
    :small => "{fault.degree}% small"
    :wrong_page => "wrong page"
  }
}

fn replacements(items: [Replacement]) -> Text {
  if items.is_empty() { return "None\n" }

  var rows: List<List<Text>> = [["Date", "Slot", "District", "Edition", "Page", "Size", "Value"]]
  for item in items {
    ad = item.placement
    size = "{ad.width_cm} x {ad.height_cm} cm"
    rows.push(["{ad.date}", ad.id, item.district, ad.edition, ad.page, size, rupees(item.value)])
  }

  format_table(rows, [:left, :left, :left, :left, :left, :right, :right])
}

fn credits(note: CreditNote) -> Text {
  if note.by_district.is_empty() { return "None\n" }

  var rows: List<List<Text>> = [["District", "Credit"]]
  for district, credit in note.by_district { rows.push([district, rupees(credit)]) }
  format_table(rows, [:left, :right])
}

fn totals(settlement: Settlement, shows_given: Bool) -> Text {
  var rows: List<List<Text>> = [
    ["Package price", rupees(settlement.package_price)],
    ["Shortfall", rupees(settlement.shortfall)],
  ]

  if shows_given {
    rows.push(["Already given", rupees(settlement.already_given)])
  }

  rows.push(["Replacement value", rupees(settlement.replacement_value)])
  rows.push(["Credit", rupees(settlement.credit_note.total)])
  if shows_given { rows.push(["Overpaid", rupees(settlement.overpaid_total)]) }
  format_table(rows, [:left, :right])
}
