{
  "as_of": "2027-10-23",
  "order": {
    "id": "RO-4417",
    "advertiser": "गंगा ज्वेलर्स",
    "package_price": 450000.00,
    "page_weights": { "front": 200, "page 3": 125, "inside": 100 },
    "campaign_ends": "2027-10-31",
    "event": "2027-10-27",
    "smallest_replacement": { "width_cm": 8, "height_cm": 10 },
    "placements": [
      { "id": "P1", "edition": "Patna City", "date": "2027-10-15", "page": "front", "width_cm": 16, "height_cm": 25 },
      { "id": "P2", "edition": "Patna Rural", "date": "2027-10-15", "page": "front", "width_cm": 16, "height_cm": 25 },
      { "id": "P3", "edition": "Gaya", "date": "2027-10-16", "page": "page 3", "width_cm": 16, "height_cm": 25 },
      { "id": "P4", "edition": "Purnia", "date": "2027-10-16", "page": "front", "width_cm": 16, "height_cm": 25 },
      { "id": "P5", "edition": "Patna City", "date": "2027-10-26", "page": "page 3", "width_cm": 16, "height_cm": 25 }
    ]
  },
  "ran": {
    "P1": { "outcome": "printed", "date": "2027-10-16", "page": "front", "width_cm": 16, "height_cm": 25 },
    "P2": { "outcome": "printed", "date": "2027-10-15", "page": "front", "width_cm": 16, "height_cm": 20 },
    "P3": { "outcome": "missed" },
    "P4": { "outcome": "printed", "date": "2027-10-19", "page": "inside", "width_cm": 12, "height_cm": 25 },
    "S1": { "outcome": "printed", "date": "2027-10-22", "page": "inside", "width_cm": 16, "height_cm": 13.8 },
    "S2": { "outcome": "missed" }
  },
  "fault_table": [
    { "fault": "late", "at_least": 1, "percent": 20 },
    { "fault": "late", "at_least": 3, "percent": 50 },
    { "fault": "small", "at_least": 5, "percent": 25 },
    { "fault": "small", "at_least": 40, "percent": 60 },
    { "fault": "wrong_page", "at_least": 0, "percent": 10 },
    { "fault": "wrong_page", "at_least": 50, "percent": 40 }
  ],
  "circulation": {
    "Patna City": { "district": "Patna", "copies": 210000 },
    "Patna Rural": { "district": "Patna", "copies": 64000 },
    "Gaya": { "district": "Gaya", "copies": 88000 },
    "Purnia": { "district": "Purnia", "copies": 41000 }
  },
  "open_space": [
    { "id": "S1", "edition": "Patna City", "date": "2027-10-22", "page": "inside", "width_cm": 16, "height_cm": 25 },
    { "id": "S2", "edition": "Gaya", "date": "2027-10-23", "page": "page 3", "width_cm": 16, "height_cm": 25 },
    { "id": "S3", "edition": "Gaya", "date": "2027-10-24", "page": "inside", "width_cm": 32.9, "height_cm": 25 },
    { "id": "S4", "edition": "Purnia", "date": "2027-10-28", "page": "front", "width_cm": 16, "height_cm": 25 }
  ],
  "given": {
    "order": "RO-4417",
    "make_goods": [
      { "id": "S1", "edition": "Patna City", "date": "2027-10-22", "page": "inside", "width_cm": 16, "height_cm": 13.8 },
      { "id": "S2", "edition": "Gaya", "date": "2027-10-23", "page": "page 3", "width_cm": 16, "height_cm": 25 }
    ],
    "credit": { "Patna": 35.92, "Gaya": 0.01, "Purnia": 36807.98 }
  }
}
