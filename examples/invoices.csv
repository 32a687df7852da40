type,reference,date,amount,discount,discount_by
invoice,INV-1,2026-03-01,500.00,2%,2026-03-11
invoice,INV-2,2026-03-02,30.00,,
invoice,INV-3,2026-03-05,75.00,,
invoice,INV-4,2026-03-12,30.00,,
