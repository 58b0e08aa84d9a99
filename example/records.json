{
  "employees": [
    {
      "name": "Ana Roca",
      "classes": ["rope", "office"],
      "wages": [
        {
          "period": {"first": "2026-06-01", "last": "2026-06-07"},
          "hours": 46,
          "regular": 1600,
          "overtime": [{"pay": 360, "multiplier": 1.5}]
        },
        {"period": {"first": "2026-06-08", "last": "2026-06-14"}, "hours": 40, "regular": 1600}
      ],
      "time_records": [
        {"date": "2026-06-01", "class": "rope", "hours": 11},
        {"date": "2026-06-02", "class": "rope", "hours": 11},
        {"date": "2026-06-03", "class": "office", "hours": 8},
        {"date": "2026-06-04", "class": "office", "hours": 8},
        {"date": "2026-06-05", "class": "office", "hours": 8},
        {"date": "2026-06-08", "class": "office", "hours": 8}
      ]
    },
    {
      "name": "Ben Okafor",
      "classes": ["rope"],
      "wages": [
        {
          "period": {"first": "2026-01-01", "last": "2026-12-31"},
          "regular": 54000,
          "overtime": [{"pay": 4500}]
        }
      ]
    },
    {
      "name": "Cleo Marsh",
      "classes": ["office"],
      "wages": [
        {"period": {"first": "2026-01-01", "last": "2026-12-27"}, "regular": 41260},
        {"period": {"first": "2026-12-28", "last": "2027-01-03"}, "regular": 840}
      ]
    }
  ],
  "subcontractors": [
    {
      "name": "Granite Rigging",
      "class": "rope",
      "invoices": [
        {"number": "G-17", "period": {"first": "2026-06-21", "last": "2026-07-10"}, "amount": 12000}
      ],
      "certificates": [
        {"coverage": "workers_compensation", "period": {"first": "2025-07-01", "last": "2026-06-30"}},
        {"coverage": "workers_compensation", "period": {"first": "2026-07-06", "last": "2027-07-05"}}
      ]
    }
  ]
}
