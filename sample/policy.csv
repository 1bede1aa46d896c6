policy,status,agencies,standards
Meat,meat,Harbor Vaad,glatt
Meat,pareve,Harbor Vaad; Lakeside Kashrus; Continental Beth Din,none
Dairy,dairy,Harbor Vaad; Lakeside Kashrus,chalav Yisrael
Dairy,pareve,Harbor Vaad; Lakeside Kashrus; Continental Beth Din,none
Passover,meat,Harbor Vaad,glatt; Passover
Passover,pareve,Harbor Vaad; Continental Beth Din,Passover
