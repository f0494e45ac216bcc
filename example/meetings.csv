person,customer,date
Ann,Acme Labs,2026-03-12
Dev,Birch Foods,2026-05-20
Eli,Birch Foods,2026-06-02
