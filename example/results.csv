sample,tested,strength
101,2026-11-30,24.5
104,2026-12-02,25.0
107,2026-12-03,26.0
110,2026-12-15,29.0
102,2026-12-21,35.0
103,2026-12-21,34.5
105,2026-12-23,36.0
106,2026-12-23,35.0
113,2026-12-23,26.5
108,2026-12-24,36.5
109,2026-12-24,37.0
111,2027-01-05,35.5
112,2027-01-05,39.0
116,2027-01-06,18.0
