ms,rpm,what happens next
0,0,cranking
600,200,the engine fires
1000,650,idling
3000,650,pulling away
5000,1550,changing up
5500,1150,cruising
12000,1300,the hill drags it down
17000,1050,changing down
17600,1850,climbing
24000,2200,changing up at the crest
24600,1450,easing off
30000,1300,
