maker,plant,codes
Alder Cocoa,Newark,N2
Alder Cocoa,Lille,F1
Alder Cocoa,Tema,T4
Brightwater,Albany,A
Brightwater,Reno,R
Corvane,Ghent,G
Corvane,Parma,P
Dunmere Dairy,Dunmere,
Elm Hollow,Goshen,36
Fontevale,Salerno,SA; S1
Fontevale,Foggia,FG
