product,name,maker,kind
CHIP-10,"Dark chocolate chips, 10 kg",Alder Cocoa,dark chocolate
CHUNK-5,"Dark chocolate chunks, 5 kg",Brightwater,dark chocolate
BAR-2,"Bittersweet baking bars, 2 kg",Corvane,dark chocolate
CREAM-4,"Whipping cream, 4 L",Dunmere Dairy,cream
CREAM-1,"Heavy cream, 1 L",Elm Hollow,cream
WHIP-4,"Non-dairy whip, 4 L",Brightwater,cream
TOM-6,"Crushed tomatoes, 6 cans",Fontevale,tomatoes
PASS-12,"Tomato passata, 12 jars",Corvane,tomatoes
