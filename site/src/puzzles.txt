Hall Monitor
.......... = .......... .......... ..........
.......... = .......... .......... ..........
...wwww... = ...####... .......... ..........
.www..www. = .########. ....##.... ..........
www.bb.www = ########## ...####... ....##....
www.bb.www = ########## ...####... ....##....
.www..www. = .########. ....##.... ..........
...wwww... = ...####... .......... ..........
.......... = .......... .......... ..........
.......... = .......... .......... ..........

Lost and Found
.......... = .......... .......... ..........
.......... = .......... .......... ..........
.yyy...... = .###...... .......... ..........
yy.yy..... = #####..... .......... ..#.......
y...yooooo = #####..... .....##### .###......
yy.yy..o.o = #####..... .......#.# ..#.......
.yyy...o.o = .###...... .......#.# ..........
.......... = .......... .......... ..........
.......... = .......... .......... ..........
.......... = .......... .......... ..........

Math Class
.rrrrgggg. = .####..... .....####. ..........
rrrr..gggg = ######.... ....###### ..........
rrrr..gggg = ######.... ....###### ..........
rrr.ww.ggg = ######.... ....###### ...####...
rr..ww..gg = ######.... ....###### ..######..
.r......g. = .####..... .....####. ..######..
..bbbbbb.. = .......... .......... ..######..
..bbbbbb.. = .......... .......... ..######..
...bbbb... = .......... .......... ...####...
.......... = .......... .......... ..........

Band Practice
.......... = .......... ..........
...pppppp. = .......... ...######.
...pppppp. = .......... ...######.
...p....p. = ...#####.. ....#####.
...p....p. = ...#..##.. ......###.
...p....p. = ...#..##.. ......###.
.kkk..kkk. = .###..##.. ........#.
.kkk..kkk. = .###..##.. ........#.
.kkk..kkk. = .###..##.. ........#.
.......... = .......... ..........

Art Room
.....r.... = .....#.... .......... .......... ..........
...b.rr... = .....##... .......... .......... ...#......
..bb.rrr.. = .....###.. .......... .......... ..##......
.bbb..rrr. = .....####. .....#.... .......... .###......
bbb....... = ...###.... .....#.... .......... #####.....
.......yyy = .......... .....##### ....###... ....#.....
.ggg..yyy. = .......... ......###. .####..... ....#.....
..ggg.yy.. = .......... ......##.. ..###..... ..........
...gg.y... = .......... ......#... ...##..... ..........
....g..... = .......... .......... ....#..... ..........

Picture Day
..yyyyyy.. = ..#####... .......... .......#..
.yyyyyyyy. = .######... .......... .......##.
yyy.yy.yyy = ######.... ...#...... .......###
yyy.yy.yyy = ######.... ...#...... .......###
ykyyyyyyky = #..#...... .###...... ...#######
yy.yyyy.yy = #.##...... .###...... ...####.##
yyy....yyy = #......... .#######.. ...####.##
.yyyyyyyy. = .......... .#######.. ........#.
..yyyyyy.. = .......... ..######.. ..........
.......... = .......... .......... ..........

Staff Room
..w..w.... = ..####.... ...##..... ..........
...w..w... = ....##.... ...####... ..........
.......... = ...####... ...####... ..........
.bbbbbb... = .####..... .....##... ..........
.bbbbbbbbb = .####..... .....##### ..........
.wwwwww..b = .####..... .....##..# ..........
.bbbbbb..b = .......... .........# .######...
.bbbbbbbbb = .......... .......### .######...
.bbbbbb... = .......... .......... .######...
..bbbb.... = .......... .......... ..####....

Secret Admirer
.......... = .......... ..........
..rr..rr.. = ....##.... ..######..
.rkrrrrrr. = ....#####. .###......
.rkrrrrrr. = ....#####. .###......
.rrrrrrrr. = ....#####. .###......
..rrrrrr.. = ....####.. ..##......
...rrrr... = ....###... ...#......
....rr.... = ....##.... ..........
.......... = .......... ..........
.......... = .......... ..........

Swim Team
.......... = .......... .......... ..........
..yyy..... = ..###..... .......... ..........
.yy.yy.... = .##.##.... .......... ..........
ooyyyy.... = ######.... .......... ..........
..yyy....y = ....##.... ..####.... ....#....#
.yyyyyyyyy = ....##.... .#####.... ....######
.yyyoooyyy = ....##.... .#####.... ....######
.yyyyooyy. = ....##.... .#####.... ....#####.
..yyyyyy.. = .......... ..##...... ....####..
.......... = .......... .......... ..........

Class Pet
.......... = .......... .......... ..........
....rr.... = ....##.... .......... ..........
..ooooo..r = ..#####... .......... .........#
.ooowooorr = .######... .......... .......###
oo.owooorr = #######... ..#####... ...#######
oooowooorr = #..####... .######... ...#######
.ooowooorr = .......... .######... .......###
..ooooo..r = .......... ..#####... .........#
....rr.... = .......... ....##.... ..........
.......... = .......... .......... ..........

Field Trip
....gg.... = .......... ....##.... ..........
...gggg... = .......... ...####... ..........
..gggggg.. = .......... ..######.. ..........
...gggg... = ...#####.. ..######.. ..#####...
..gggggg.. = .....###.. .......... ..###.....
.gggggggg. = .....####. .......... .####.....
gggggggggg = .....##### .......... #####.....
....nn.... = .......... .......... ....##....
....nn.... = .......... .......... ....##....
.......... = .......... .......... ..........

Homeroom
.......... = .......... .......... ..........
....rr.... = .......... ....##.... ..........
...rrrr... = .......... ...####... ..........
..rrrrrr.. = .......... ..######.. ..........
.rrrrrrrr. = .#####.... ....##.... ....#####.
..wwwwww.. = ..####.... ....##.... ....####..
..wwwwww.. = ..####.... ....##.... ....####..
..ww..ww.. = ..####.... .......... ....####..
..ww..ww.. = ..####.... .......... ....####..
.......... = .......... .......... ..........

Summer Break
....w..... = .......... ....#..... .......... ..........
....ww.... = .......... ....#..... .......... .....#....
...wwww... = .......... ...##..... .......... .....##...
..wwwwww.. = .......... ..###..... .......... .....###..
.wwwwwwww. = ....##.... ....#..... .#####.... .....####.
....n..... = ....##.... ....#####. ....##.... .....####.
rrrrrrrrrr = ....#####. ....#####. ######.... ......####
.rrrrrrrr. = ....#####. .......... .###...... ..........
..rrrrrr.. = ....####.. .......... ..##...... ..........
.......... = .......... .......... .......... ..........

Computer Lab
.......... = .......... .......... .......... ..........
..g....g.. = .......... ..#####... .......... ...#####..
...g..g... = .......... ......#... .......... ...#......
..gggggg.. = .......#.. ...####... ..##...... ...#......
.gg.gg.gg. = .......##. ......#... .###...... ...####...
gggggggggg = ...######. ...####... ######.... ......#..#
g.gggggg.g = ...#..#.#. ...####... #.##...... ......####
g.g....g.g = ...#..#.#. .......... #.##...... ......####
...g..g... = ...#..#... .......... .......... ..........
.......... = .......... .......... .......... ..........

Rainy Recess
....ww.... = .###...... .......... .......... .#####....
..rrwwrr.. = .#........ .....###.. .......... .####.....
.rrrwwrrr. = .##....... .....####. .......... ...##.....
rrrwwwwrrr = ###....... .....##### .......... ...##.....
rrrwwwwrrr = ######.... .....##### ...###.... ...##.....
.....n.... = .....#.... .......... ...###.... ...###....
.....n.... = .......... .......... .....#.... ..........
.....n.... = .......... .......... .....#.... ..........
...n.n.... = .......... .......... ...#.#.... ..........
...nnn.... = .......... .......... ...###.... ..........

Biology
...rrrr... = .......... ...####... .......... ..........
.rrrrwwrr. = .......... ...######. .......... .##.......
.rwrrwwrr. = ....#..... ...######. ...#...... .####.....
rrrrrrrrwr = ....###### ...##..... ...#...... #####.....
rrwwrrrrrr = ....###### ...##..... ...#...... #####.....
...wwww... = ....#..... .......... ...####... ....#.....
...wwww... = ....#..... .......... ...####... ....#.....
...wwww... = .......... .......... ...####... ..........
..wwwwww.. = .......... .......... ..######.. ..........
.......... = .......... .......... .......... ..........

The Stray
.o......o. = .......... .#........ .......... .......... ........#.
.oo....oo. = .......... .##....... .......... .......... .......##.
.okooooko. = .......... .###...... ....###... .......... .......##.
.oooooooo. = .......... .######... ....###... .......... ....#####.
.o..oo..o. = .#........ ....###... ......#.#. ...######. ...######.
.oooooooo. = .#####.... ....###... ......###. ...####.#. ...#....#.
woookkooow = #####..... .......... .......### .....##... ..........
.oowwwwoo. = .####..... .......... .......##. .....##... ..........
..oowwoo.. = ..###..... .......... .......... .....###.. ..........
.......... = .......... .......... .......... .......... ..........

Chess Club
.ww.ww.ww. = .......... .......... ......###. .......... .##.###...
.ww.ww.ww. = .......... .......... ......###. .......... .##.###...
.wwwwwwww. = .......... .......... ......###. .......... .#####....
..bbbbbb.. = ..###..... .......... ......##.. .......... .....#....
...wwww... = ..######.. ..#####... ......##.. .......... ...###....
...wwww... = ..######.. ..#....... ...#####.. ...####... ..........
...wwww... = ..###..... ..###..... .......... ...####... ..........
..bbbbbb.. = .......... ..###..... .......... .....###.. ..........
.wwwwwwww. = .......... .####..... .......... .....####. ..........
.wwwwwwww. = .......... .####..... .......... .....####. ..........

School Spirit
...wwww... = .......... .......... ...####... .......... .......... ..........
..wwwwww.. = .......... .......... ....###... .......... ..##...... .......#..
.wwwwwwww. = .......... .......... ....###... .......... .###...... .......##.
.ww.ww.ww. = .......... .......... ......#... .......... .###...... ...######.
.ww.ww.ww. = .......... .....#.... ......#... ....#..... .#####.... ...######.
.wkwwwwkw. = ...#####.. .#####.... ....####.. ....###... ...###.... .......##.
.www..www. = ...#...#.. .#####.... .......... ....###.#. ...#...... ..........
.wwwwwwww. = ...#...#.. .##....... .......... ....###.#. .......... ..........
.wwwwwwww. = ...###.#.. .##....... .......... ......#.#. .......... ..........
.w.w..w.w. = ..##...#.. .##....... .......... ......###. .......... ..........

Teacher's Pet
.....ngg.. = .......... .....###.. .......... .......... ..........
.....n.... = .......... ..####.... ..###..... .......... ..........
..rrrrrr.. = .......... .....###.. ..###..... .......... ..........
.rrrrrrrr. = .#........ .....###.. ..###..... ........#. ..........
.rwrrrrrr. = .#........ .....###.. ..###..... .....####. .....###..
.rwrrrrrr. = .####..... .....###.. ...##..... ...######. .....###..
.rrrrrrrr. = .####..... .......... ...#####.. ...######. .....###..
.rrrrrrrr. = .####..... .......... .......... ........#. .....###..
..rrrrrr.. = ..###..... .......... .......... .......... .....###..
...rrrr... = .......... .......... .......... .......... ...####...

Science Fair
....rr.... = .......... .......... .......... .......... .......... ....##....
...rrrr... = ...#...... ......#... .......... .......... .......... ....##....
...wwww... = ...#...... ......#... .......... .......... .......... ....##....
...w..w... = ..##...... ......###. ....#####. ..#...#... .......... ....##....
...wwww... = ..##...... ......###. ...######. ..#####... .......... ....##....
..rwwwwr.. = ...#####.. ...######. .......##. ..##...... .......... ....###...
.rrwwwwrr. = .......#.. .......... .......##. .###...... ....####.. ..........
.rrwwwwrr. = .......... .......... .......... .###...... ....#####. ..........
....oo.... = .......... .......... .......... .......... ....##.... ..........
....yy.... = .......... .......... .......... .......... ....##.... ..........

Bright Idea
...yyyy... = .......... .......... .......... ...####... .......... ..........
..yyyyyy.. = .......... ..#....... .......... ...#####.. .......... ..........
.yywyyyyy. = ..###..... ..#..#.... .......... ...###.... ....#####. .###......
.ywyyyyyy. = ..###..... ..#..#.... .......... ...###.... ....#####. .###......
.yyyyyyyy. = ..###..... ..#..#.... ...#...... .....#.... .....####. .###......
..yyooyy.. = ..###..... .##..#.... ...#...... .....#.... .....###.. .###......
...yooy... = ..####.... .#####.... ...####... .......... .......... .#........
...bbbb... = .......... .......... ...####... .......... .......... ..........
...bbbb... = .......... .......... ...####... .......... .......... ..........
....bb.... = .......... .......... ....##.... .......... .......... ..........

Prom Night
.......... = .......... .......... .......... .......... .......... .......... ..........
y...yy...y = .###...... ######.... .......... .......... .......... .......... .........#
yy..yy..yy = .###...... ######.... .......... .......... ..######.. .####..... .....#####
yyyyyyyyyy = .##....... .....#.... ###....... .......... ..####.... .#........ .....#####
yyyyyyyyyy = .####..... .....#.... ###....... ...######. ..####.... .#........ .........#
.yryggyry. = .......... .....#.... ..####.... ......###. .....#.... .#........ ..........
.yyyyyyyy. = .......... .......... ..####.... ......###. .......... .#........ ..........
.oooooooo. = .......... .......... .......... ......###. .......... .#####.... ..........
.......... = .......... .......... .......... .......... .......... .......... ..........
.......... = .......... .......... .......... .......... .......... .......... ..........

Top of the Class
..yyyyyy.. = .......... .......... .......... .......... .......... .......... .......... ..######..
yyywyyyyyy = ...###.... .......... .......... .......... .......... ###....... .....##### .....#....
y.ywyyyy.y = ...###.... ..#....... ...#...... .......... .......... #......... .....###.# ...#.#....
yyyyyyyyyy = .....#.... ..#.#####. ...#...... .......... .......... ######.... .....#...# ..####....
..yyyyyy.. = .....#.... ..####..#. ...#...... .....####. .......... ...#.#.... .....#.... ..........
...yyyy... = .....####. ........#. ...#...... .....###.. ...####... ...#.#.... .....#.... ..........
....oo.... = ........#. ........#. ...#####.. ......##.. ...#...... .....#.... .....#.... ..........
....oo.... = .......... .......... ...#####.. ......##.. ...#...... .......... .......... ..........
..nnnnnn.. = .......... .......... .......... ......##.. ..####.... .......... .......... ..........
..nnnnnn.. = .......... .......... .......... .......#.. ..#####... .......... .......... ..........
