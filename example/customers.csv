name,territory,parent,parent_since
Acme Group,West,,
Acme Labs,,Acme Group,2025-03-01
Birch Foods,East,,
Cobalt,,,
