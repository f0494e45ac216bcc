name,manager
Vera,
Mia,Vera
Noor,Vera
Ann,Mia
Bob,Mia
Cal,Mia
Dev,Noor
Eli,Noor
Sam,Vera
