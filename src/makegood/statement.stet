// Writes a Settlement for people to read.
import makegood { Assessment, CreditNote, Fault, Replacement, Rupees, Settlement }
import printf
import unicode { format_table }

pub fn text(settlement: Settlement) -> Text {
  title = "Order {settlement.order} for {settlement.advertiser}, as of {settlement.as_of}"
  sections = [
    printf.replace_control_chars(title) + "\n",
    "Placements\n" + placements(settlement.assessments),
    "Replacement schedule\n" + replacements(settlement.replacements),
    "Credit note\n" + credits(settlement.credit_note),
    totals(settlement),
  ]
  sections.join("\n")
}

fn placements(assessments: [Assessment]) -> Text {
  var rows: List<List<Text>> = [["Id", "Edition", "Share", "Lost", "Shortfall", "What ran"]]
  for item in assessments {
    rows.push([
      item.placement,
      item.edition,
      rupees(item.share),
      "{item.lost_percent}%",
      rupees(item.shortfall),
      what_ran(item),
    ])
  }

  format_table(rows, [:left, :left, :right, :right, :right])
}

fn what_ran(assessment: Assessment) -> Text {
  match assessment.status {
    :pending => "not due yet"
    :missed => "never ran"
    :after_event => "ran after the event"
    :printed if assessment.faults.is_empty() => "no fault"
    :printed => assessment.faults.map(fault => "{describe(fault)} ({fault.percent}%)").join(", ")
  }
}

fn describe(fault: Fault) -> Text {
  match fault.kind {
    :late => "{fault.degree.with_noun("day", "days")} late"
    :small if fault.degree == 0 => "under 1% small"
    :small => "{fault.degree}% small"
    :wrong_page => "wrong page"
  }
}

fn replacements(items: [Replacement]) -> Text {
  if items.is_empty() { return "None\n" }

  var rows: List<List<Text>> = [["Date", "Slot", "District", "Edition", "Page", "Size", "Value"]]
  for item in items {
    ad = item.placement
    size = "{ad.width_cm} x {ad.height_cm} cm"
    rows.push(["{ad.date}", ad.id, item.district, ad.edition, ad.page, size, rupees(item.value)])
  }

  format_table(rows, [:left, :left, :left, :left, :left, :right, :right])
}

fn credits(note: CreditNote) -> Text {
  if note.by_district.is_empty() { return "None\n" }

  var rows: List<List<Text>> = [["District", "Credit"]]
  for district, credit in note.by_district { rows.push([district, rupees(credit)]) }
  format_table(rows, [:left, :right])
}

fn totals(settlement: Settlement) -> Text {
  rows: List<List<Text>> = [
    ["Package price", rupees(settlement.package_price)],
    ["Shortfall", rupees(settlement.shortfall)],
    ["Replacement value", rupees(settlement.replacement_value)],
    ["Credit", rupees(settlement.credit_note.total)],
  ]
  format_table(rows, [:left, :right])
}

// Groups the digits in thousands, lakhs and crores, as in ₹12,34,567.89.
fn rupees(amount: Rupees) -> Text {
  require amount >= 0

  var digits = amount.text()
  var comma_at = digits.size - "000.00".size
  while comma_at > 0 {
    digits.insert(comma_at, ",")
    comma_at -= 2
  }

  "₹{digits}"
}
