pour,mix,date,time,location,samples_7,samples_28
RAFT-1,C30,2026-11-23,08:00,Raft west,101,102 103
RAFT-2,C30,2026-11-25,08:00,Raft middle,104,105 106
RAFT-3,C30,2026-11-26,07:30,Raft east,107,108 109
COL-G,C40,2026-12-08,09:00,Ground columns,110,111 112
SLAB-1,C30,2026-12-16,07:00,Level 1 slab,113,114 115
CORE-1,C30,2026-12-30,10:00,Lift core,116,117 118
