person,customer,registered
Dev,Acme Labs,2025-11-03
Eli,Acme Labs,2026-03-02
Ann,Birch Foods,2026-05-04
