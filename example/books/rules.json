{
  "stamp_within_hours": 876000,
  "taxes": {"iva": {"rate": 0.16}, "isr": {"rate": 0.10, "withheld": true}},
  "tolerance": 0.01
}
