# A barrel trembles against a stack of crates. Across the room, a player shoves a cart into a keg,
# and a shelf is destroyed under a jar.
0 fixed floor
0 fixed shelf
0 begin crate1 floor
0 begin crate1 crate2
0 begin crate2 crate3
0 begin barrel crate1
0 begin barrel floor
0 begin cart floor
0 begin keg floor
0 begin jar shelf
20 end barrel floor
30 sleep crate1
30 sleep crate2
30 sleep crate3
30 sleep cart
30 sleep keg
30 sleep jar
40 begin barrel floor
60 end barrel floor
60 wake crate1
60 wake crate2
61 wake crate3
80 begin barrel floor
95 sleep crate1
95 sleep crate2
95 sleep crate3
100 end barrel floor
100 push cart
100 wake cart
112 begin cart keg
112 wake keg
120 begin barrel floor
140 end barrel floor
150 sleep cart
150 sleep keg
160 begin barrel floor
180 end barrel floor
180 wake crate1
180 wake crate2
181 wake crate3
200 begin barrel floor
200 remove shelf
200 wake jar
215 sleep crate1
215 sleep crate2
215 sleep crate3
218 begin jar floor
220 end barrel floor
240 begin barrel floor
