{
  "container_types": {
    "bourbon barrel": {"qualifies": true},
    "sherry butt": {"qualifies": true},
    "steel vat": {"qualifies": false}
  },
  "containers": {
    "B101": "bourbon barrel",
    "B102": "bourbon barrel",
    "B103": "bourbon barrel",
    "S201": "sherry butt",
    "S202": "sherry butt",
    "VAT1": "steel vat"
  },
  "distilleries": {
    "Glen Ardle": {"region": "Speyside", "country": "Scotland"}
  },
  "definitions": {
    "single malt Scotch": [
      {"origin": {"spirit": "malt"}}, {"origin": {"country": ["Scotland"]}}, "one_distillery", {"aged": 3}
    ],
    "Speyside": [{"origin": {"region": ["Speyside"]}}],
    "single cask": ["one_cask"],
    "sherry matured": [{"matured_in": ["sherry butt"]}],
    "sherry finished": [{"finished_in": {"types": ["sherry butt"], "days": 180}}]
  },
  "movements": [
    {"type": "fill", "date": "2008-06-02", "into": "S202", "litres": 315, "distillery": "Glen Ardle", "spirit": "malt"},
    {"type": "fill", "date": "2012-03-01", "into": "B101", "litres": 127, "distillery": "Glen Ardle", "spirit": "malt"},
    {"type": "fill", "date": "2013-05-14", "into": "B102", "litres": 126.5, "distillery": "Glen Ardle", "spirit": "malt"},
    {"type": "fill", "date": "2017-09-20", "into": "B103", "litres": 127, "distillery": "Glen Ardle", "spirit": "malt"},
    {"type": "blend", "date": "2025-10-01", "into": "S201", "draws": [
      {"from": "B101", "litres": 96, "empties": true},
      {"from": "B102", "litres": 99, "empties": true}
    ]},
    {"type": "transfer", "date": "2026-11-02", "from": "S201", "into": "VAT1", "litres": 190, "empties": true},
    {"type": "transfer", "date": "2026-11-02", "from": "B103", "into": "VAT1", "litres": 2.5},
    {"type": "bottling", "date": "2027-01-11", "name": "Batch 7",
      "draws": [{"from": "VAT1", "litres": 192.5, "empties": true}],
      "label": {"age": 12, "claims": ["single malt Scotch", "sherry finished"]}},
    {"type": "bottling", "date": "2027-01-12", "name": "Cask 202",
      "draws": [{"from": "S202", "litres": 220, "empties": true}],
      "label": {"age": 18, "claims": ["single cask", "sherry matured"]}}
  ]
}
