{"kind":"invoice","issuer":"AAA010101AAA","folio":"F-1","receiver":"XAXX010101000","issued_at":"2027-01-04T10:00:00-06:00","lines":[{"description":"Chair","quantity":2,"unit_price":500.00,"taxes":["iva"]}],"subtotal":1000.00,"tax":160.00,"total":1160.00}
{"kind":"credit_note","issuer":"AAA010101AAA","folio":"N-1","cites":"F-1","receiver":"XAXX010101000","issued_at":"2027-01-04T10:00:00-06:00","lines":[{"description":"Returned chair","quantity":1,"unit_price":500.00,"taxes":["iva"]}],"subtotal":500.00,"tax":80.00,"total":580.00}
{"kind":"invoice","issuer":"AAA010101AAA","folio":"F-2","receiver":"XAXX010101000","issued_at":"2027-01-04T10:00:00-06:00","lines":[{"description":"Desk","quantity":1,"unit_price":2000.00,"taxes":["iva"]}],"subtotal":2000.00,"tax":300.00,"total":2300.00}
{"kind":"credit_note","issuer":"AAA010101AAA","folio":"N-2","cites":"F-2","receiver":"XAXX010101000","issued_at":"2027-01-04T10:00:00-06:00","lines":[{"description":"Discount","quantity":1,"unit_price":100.00,"taxes":["iva"]}],"subtotal":100.00,"tax":16.00,"total":116.00}
