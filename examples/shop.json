{
  "setups": [
    {"name": "database", "estimate_ms": 8000},
    {"name": "browser", "estimate_ms": 20000, "actual_ms": 22000}
  ],
  "tests": [
    {"name": "orders/import", "estimate_ms": 14000, "actual_ms": 55000, "setups": ["database"]},
    {"name": "orders/search", "estimate_ms": 9000, "setups": ["database"]},
    {"name": "orders/refund", "estimate_ms": 7000, "setups": ["database"]},
    {"name": "orders/export", "estimate_ms": 6000, "setups": ["database"]},
    {"name": "schema/up", "estimate_ms": 4000, "setups": ["database"]},
    {"name": "schema/seed", "estimate_ms": 3000, "setups": ["database"]},
    {"name": "schema/down", "estimate_ms": 2000, "setups": ["database"]},
    {"name": "ui/checkout", "estimate_ms": 15000, "setups": ["browser"]},
    {"name": "ui/login", "estimate_ms": 8000, "setups": ["browser"], "outcomes": ["fail", "pass"]},
    {"name": "ui/basket", "estimate_ms": 6000, "setups": ["browser"]},
    {"name": "unit/prices", "estimate_ms": 22000, "actual_ms": 9000},
    {"name": "unit/taxes", "estimate_ms": 14000, "actual_ms": 8000},
    {"name": "unit/stock", "estimate_ms": 9000},
    {"name": "lint", "estimate_ms": 5000}
  ],
  "sequences": [["schema/up", "schema/seed", "schema/down"]]
}
