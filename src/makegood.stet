// The library's entry point: `settle` turns what the bureaus supply into a Settlement.
import json { Json }
import ./inputs { Campaign, Rupees }
import ./pricing
import ./validation

pub data Settlement { order: Text, advertiser: Text, shares: List<Rupees> }

pub Settlement is Json

// Fails with a validation.Problem if the input is incomplete or contradicts itself.
pub fn settle(campaign: Campaign) -> Settlement {
  validation.validate(campaign)
  Settlement {
    order: campaign.order.id,
    advertiser: campaign.order.advertiser,
    shares: pricing.shares(campaign),
  }
}
