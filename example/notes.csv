nest,date,eggs,chicks,view,remarks
11,2026-11-02,0,0,clear,
12,2026-11-02,1,0,clear,
13,2026-11-02,0,0,clear,
14,2026-11-02,2,0,clear,
11,2026-11-06,1,0,clear,
12,2026-11-06,1,0,clear,
13,2026-11-06,0,0,clear,
14,2026-11-06,2,0,clear,
11,2026-11-10,2,0,clear,
12,2026-11-10,1,0,clear,
13,2026-11-10,1,0,clear,
14,2026-11-10,0,0,clear,skua seen
11,2026-11-18,2,0,clear,
12,2026-11-18,1,0,clear,
13,2026-11-18,1,1,clear,
14,2026-11-18,0,0,clear,
11,2026-11-26,1,0,clear,
12,2026-11-26,2,0,clear,
13,2026-11-26,2,0,clear,
14,2026-11-26,1,0,clear,
11,2026-12-04,2,0,clear,
12,2026-12-04,1,0,clear,
13,2026-12-04,0,0,obscured,adult sitting
14,2026-12-04,2,0,clear,
11,2026-12-14,0,2,clear,
12,2026-12-14,0,1,clear,
13,2026-12-14,2,0,clear,
14,2026-12-14,2,0,clear,
11,2026-12-22,0,1,obscured,adult sitting
12,2026-12-22,0,1,clear,
13,2026-12-22,0,1,clear,
14,2026-12-22,1,0,obscured,adult sitting
11,2026-12-30,0,2,clear,
12,2026-12-30,0,1,clear,
13,2026-12-30,0,1,clear,
14,2026-12-30,1,1,clear,
