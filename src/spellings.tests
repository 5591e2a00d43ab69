// Types a generated name in two ways. Whether the two read the same is known from how they were
// built, so these tests don't share the library's idea of it, as the claims do.
import makegood
import ./inputs { Campaign, Edition }
import ./samples { space }

// No two of these read the same.
table Letter | usual: Str | other: Str {
  p          | "p"        | "P"
  one        | "1"        | "1"
  hyphen     | "-"        | "-"
  two_words  | "x y"      | "x\u{00A0}y"
  far_apart  | "y x"      | "y \t x"
  one_word   | "xy"       | "XY"
  a          | "अ"        | "अ"
  aa         | "आ"        | "अ\u{093E}"
  o          | "ओ"        | "अ\u{094B}"
  au         | "औ"        | "अ\u{093E}\u{0948}"
  aw         | "ऑ"        | "आ\u{0945}"
  ai         | "ऐ"        | "ए\u{0947}"
  i          | "इ"        | "इ"
  ii         | "ई"        | "र\u{094D}इ"
  ga         | "ग"        | "ग"
  go         | "गो"       | "गा\u{0947}"
  gau        | "गौ"       | "गा\u{0948}"
  gaw        | "गॉ"       | "गा\u{0945}"
  ksa        | "क्स"       | "क\u{094D}\u{200D}स"
  dha        | "ढ"        | "ढ"
  rha        | "\u{095D}" | "ढ\u{093C}"
}

table Unseen       | text: Str {
  nothing          | ""
  soft_hyphen      | "\u{00AD}"
  zero_width_space | "\u{200B}"
  non_joiner       | "\u{200C}"
  joiner           | "\u{200D}"
  left_to_right    | "\u{200E}"
  byte_order_mark  | "\u{FEFF}"
}

data Stroke { letter: Letter, is_usual: Bool, unseen: Unseen }

type Use = district | page | booking_id | slot_id | booking_and_slot_ids

fn usual(letters: [Letter]) -> Text { "N" + letters.map(letter => letter.usual).join("") }

fn typed(strokes: [Stroke]) -> Text {
  var name = "N"
  for stroke in strokes {
    name.add(if stroke.is_usual { stroke.letter.usual } else { stroke.letter.other })
    name.add(stroke.unseen.text)
  }

  name
}

fn with_names(use: Use, names: [Text]) -> Campaign {
  var campaign = samples.campaign()
  for at, name in names {
    match use {
      :district => campaign.circulation["Edition {at}"] = Edition { district: name, copies: 1 }
      :page => campaign.order.page_weights[name] = 100
      :booking_id => campaign.order.placements.push(space(name, "Gaya", 11))
      :booking_and_slot_ids if at == 0 => campaign.order.placements.push(space(name, "Gaya", 11))
      :slot_id | :booking_and_slot_ids => campaign.open_space.push(space(name, "Gaya", 11))
    }
  }

  campaign
}

test "a name that's typed in two ways never counts as two" (use: Use, strokes: List<Stroke>) {
  (first, second) = (usual(strokes.map(stroke => stroke.letter)), typed(strokes))
  campaign = with_names(use, [first, second])
  match use {
    :booking_id | :slot_id => expect makegood.settle(campaign) fails :repeated_id(_)
    :booking_and_slot_ids => expect makegood.settle(campaign) fails :booked_slot(_)
    :district | :page if first == second => _ = makegood.settle(campaign)
    :district => expect makegood.settle(campaign) fails :district_spelled_twice(_, _)
    :page => expect makegood.settle(campaign) fails :page_spelled_twice(_, _)
  }
}

test "names that differ in one letter are two names" (use: Use, strokes: List<Stroke>) {
  _ = makegood.settle(with_names(use, Letter.all.map(letter => typed(strokes) + letter.usual)))
}
