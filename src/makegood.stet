// The library's entry point: `settle` turns what the bureaus supply into a Settlement.
import json { Json }
import ./faults { Assessment }
import ./inputs { Campaign }
import ./pricing
import ./validation

pub data Settlement { order: Text, advertiser: Text, assessments: List<Assessment> }

pub Settlement is Json

// Fails with a validation.Problem if the input is incomplete or contradicts itself.
pub fn settle(campaign: Campaign) -> Settlement {
  validation.validate(campaign)
  Settlement {
    order: campaign.order.id,
    advertiser: campaign.order.advertiser,
    assessments: assess_all(campaign),
  }
}

fn assess_all(campaign: Campaign) -> List<Assessment> {
  shares = pricing.shares(campaign)
  var assessments = List<Assessment>()
  for at, booked in campaign.order.placements {
    assessments.push(faults.assess(campaign, booked, shares[at]))
  }

  assessments
}
