person,deal,percent
Sam,D-101,10
