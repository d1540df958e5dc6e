{
  "first_open_month": "2026-05",
  "departments": {
    "Sales": {},
    "Print": {},
    "North": {"opened": "2026-01-01"},
    "South": {"opened": "2026-01-01"}
  },
  "changes": [
    {"type": "split", "on": "2026-01-01", "from": "Sales", "into": {"North": 60, "South": 40}},
    {"type": "close", "on": "2026-01-01", "department": "Print"}
  ],
  "staff": {"ann": [{"on": "2026-01-01", "to": "South"}]},
  "projects": {"expo": [{"on": "2026-01-01", "to": "North"}]},
  "charges": [
    {"id": "c1", "date": "2026-01-12", "department": "Sales", "amount": 80.00, "sender": "ann"},
    {"id": "c2", "date": "2026-02-03", "department": "Print", "amount": 25.00, "project": "expo"},
    {"id": "c3", "date": "2026-03-17", "department": "Sales", "amount": 10.01},
    {"id": "c4", "date": "2026-04-30", "department": "Print", "amount": 7.50}
  ],
  "budgets": [
    {"department": "Sales", "month": "2026-01", "amount": 100.00},
    {"department": "Print", "month": "2026-02", "amount": 30.00}
  ]
}
