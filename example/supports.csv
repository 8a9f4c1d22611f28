support,carries
RAFT-1,COL-G
RAFT-2,COL-G
RAFT-3,CORE-1
COL-G,SLAB-1
SLAB-1,COL-1
CORE-1,CORE-2
COL-1,SLAB-2
CORE-2,SLAB-2
