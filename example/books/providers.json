{
  "providers": [
    {"name": "alfa", "url": "http://127.0.0.1:8701", "credits": 1, "settle_seconds": 60},
    {"name": "beta", "url": "http://127.0.0.1:8702", "credits": 500, "settle_seconds": 60}
  ]
}
