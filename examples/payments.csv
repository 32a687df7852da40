type,reference,date,amount
payment,BACS 7,2026-03-10,420.00
