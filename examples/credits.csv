type,reference,date,amount
credit note,CN-1,2026-03-03,100.00
