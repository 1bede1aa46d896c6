notice,products,plants,made_from,made_to,lots,reason
HV alert 31,CHIP-10,Newark,2026-10-12,2026-10-16,,Run on the milk chocolate line by mistake
HV alert 34,TOM-6,,,,SA 26230B; SA 26231A,Symbol printed on cans from an unsupervised shift
