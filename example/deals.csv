id,customer,closed,value
D-101,Acme Labs,2026-06-30,120000.00
D-102,Birch Foods,2026-07-10,45000.00
D-103,Cobalt,2026-07-15,8000.50
