work,planned,description,done
COL-1,2027-01-12,Level 1 columns,no
CORE-2,2027-01-14,Lift core to level 2,no
SLAB-2,2027-01-22,Level 2 slab,no
