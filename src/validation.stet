// Refuses input that can't be valued without a guess.
import unicode
import ./inputs { Campaign, Placement }

pub type Problem =
  | no_placements
  | repeated_id(id: Text)
  | unknown_edition(id: Text, edition: Text)
  | unknown_page(id: Text, page: Text)

pub fn Problem.message(self) -> Text {
  match self {
    :no_placements => "the order has no placements"
    :repeated_id(id) => "the id '{id}' is used twice"
    :unknown_edition(id, edition) => "{id}: the edition '{edition}' has no circulation figure"
    :unknown_page(id, page) => "{id}: the page '{page}' has no weight in the order"
  }
}

// Fails with the first Problem that it finds.
pub fn validate(campaign: Campaign) {
  if campaign.order.placements.is_empty() { fail Problem.no_placements }
  validate_placements(campaign, campaign.order.placements)
}

fn validate_placements(campaign: Campaign, placements: [Placement]) {
  var seen = Set<Text>()
  for placement in placements {
    if not seen.add(unicode.name_key(placement.id)) { fail Problem.repeated_id(placement.id) }
    if not campaign.circulation.has(placement.edition) {
      fail Problem.unknown_edition(placement.id, placement.edition)
    }

    validate_page(campaign, placement.id, placement.page)
  }
}

fn validate_page(campaign: Campaign, id: Str, page: Str) {
  if not campaign.order.page_weights.has(page) { fail Problem.unknown_page(id, page) }
}
