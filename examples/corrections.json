{
  "entries": [
    {
      "charge": "c1",
      "date": "2026-01-12",
      "posted_in": "2026-05",
      "basis": "sender",
      "lines": [
        {
          "department": "Sales",
          "amount": -80.00
        },
        {
          "department": "South",
          "amount": 80.00
        }
      ]
    },
    {
      "charge": "c2",
      "date": "2026-02-03",
      "posted_in": "2026-05",
      "basis": "project",
      "lines": [
        {
          "department": "Print",
          "amount": -25.00
        },
        {
          "department": "North",
          "amount": 25.00
        }
      ]
    },
    {
      "charge": "c3",
      "date": "2026-03-17",
      "posted_in": "2026-05",
      "basis": "shares",
      "lines": [
        {
          "department": "Sales",
          "amount": -10.01
        },
        {
          "department": "North",
          "amount": 6.01
        },
        {
          "department": "South",
          "amount": 4.00
        }
      ]
    }
  ],
  "unowned_charges": [
    {
      "charge": "c4",
      "date": "2026-04-30",
      "billed_to": "Print",
      "amount": 7.50,
      "traced_to": "Print",
      "reason": "ended"
    }
  ],
  "budget_transfers": [
    {
      "month": "2026-01",
      "posted_in": "2026-05",
      "lines": [
        {
          "department": "Sales",
          "amount": -100.00
        },
        {
          "department": "North",
          "amount": 12.00
        },
        {
          "department": "South",
          "amount": 88.00
        }
      ]
    },
    {
      "month": "2026-02",
      "posted_in": "2026-05",
      "lines": [
        {
          "department": "Print",
          "amount": -25.00
        },
        {
          "department": "North",
          "amount": 25.00
        }
      ]
    }
  ],
  "unowned_budgets": [
    {
      "month": "2026-02",
      "given_to": "Print",
      "amount": 5.00,
      "traced_to": "Print",
      "reason": "ended"
    }
  ],
  "adjustments": []
}
