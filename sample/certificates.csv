certificate,agency,products,plants,made_from,made_to,status,standards,marks
HV-2611,Harbor Vaad,CHIP-10,Newark,2026-03-01,2027-02-28,pareve,none,Harbor Vaad symbol; The word PAREVE beside the symbol
CB-0877,Continental Beth Din,CHIP-10,Lille,2026-01-01,2026-12-31,dairy,none,Continental Beth Din symbol
LK-4410,Lakeside Kashrus,CHUNK-5; WHIP-4,Albany,2026-06-01,2027-05-31,pareve,none,Lakeside Kashrus symbol
LK-4415,Lakeside Kashrus,CHUNK-5,,2026-12-01,2027-11-30,pareve,none,Lakeside Kashrus symbol
CB-0912,Continental Beth Din,BAR-2,Ghent,2026-04-01,2027-03-31,pareve,none,none
CB-0950,Continental Beth Din,BAR-2,Ghent,2026-11-09,2026-11-22,pareve,Passover,Passover hologram on the tape; Supervisor's signature
HV-2640,Harbor Vaad,CREAM-4,Dunmere,2026-07-01,2027-06-30,dairy,chalav Yisrael,Harbor Vaad symbol; Unbroken seal on each cap
LK-4302,Lakeside Kashrus,CREAM-1,Goshen,2026-02-01,2027-01-31,dairy,none,Lakeside Kashrus symbol
SC-118,Southern Coast Kosher,TOM-6,Foggia,2026-07-01,2026-10-31,pareve,none,Southern Coast symbol
HV-2655,Harbor Vaad,TOM-6,Salerno,2026-07-01,2026-10-31,pareve,Passover,Harbor Vaad symbol
CB-0933,Continental Beth Din,PASS-12,Parma,2026-07-01,2027-06-30,pareve,none,Continental Beth Din symbol
