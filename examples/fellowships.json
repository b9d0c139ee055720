[
  {
    "name": "Aurora Fellowship",
    "limit": "5 years",
    "rounding": {"direction": "down", "unit": "months"},
    "rounds": ["2025-10-15", "2026-10-15", "2027-10-15", "2028-10-15"],
    "documents": ["Doctoral diploma"],
    "discounts": {
      "parental": {"documents": ["Employer's confirmation of leave"]},
      "illness": {"documents": ["Medical certificate"]},
      "part_time": {"documents": ["Employment contract"]}
    },
    "child_extension": {
      "birth_parent": "18 months",
      "other_parent": "6 months",
      "documents": ["Birth or adoption certificate"]
    }
  },
  {
    "name": "Boreal Award",
    "limit": "4 years",
    "rounding": {"direction": "up", "unit": "days"},
    "rounds": ["2024-02-01", "2025-02-01", "2026-02-01"],
    "discounts": {
      "parental": {"documents": ["Record of employment"]},
      "illness": {"documents": ["Physician's letter"]},
      "caregiving": {"documents": ["Signed statement"]},
      "unemployment": {"documents": ["Benefit statement"]}
    },
    "child_extension": {
      "birth_parent": "1 year",
      "other_parent": "1 year",
      "before_doctorate": true,
      "adds_to_leave": true,
      "documents": ["Birth or adoption certificate"]
    },
    "max_discount": "2 years"
  }
]
