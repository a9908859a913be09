The problems and answers that these options give, which same_problems.stet checks. Handouts have
been printed, so mend the code if it disagrees. Change a sheet here only if it was wrong. To add
one, write its options as a paragraph, and paste in what `stet run test/same_problems.stet` prints.
Each line has a problem, its solution, and its wrong tries in order. Rows go from the top down: X is
black, O is white and @ is marked. A move is a column and a row, from a1 in the corner.

--seed 1 --count 6
.X.@X OO.@X O.OXX OOOOX XXXXX | c2 c1 c2 | c1 c2, a1 c2
OOO.OX .XO.OX X..OOX @@@XXX XXXX | c3 b3 c3 | b3 c3, d1 c3, a2 c3, d2 c3
@..O.X @.OOOX @@XXXX XXX | b1 b2 e1 c1 b1 | b2 b1, c1 b1, e1 b1
OO.@@X O..@.X OOOXXX XXXX | c2 c1 e2 b2 c2 | c1 c2, e2 c2, b2 c2
..@X O.@X .@@X XXXX | b1 a3 a1 b2 b1 a1 b1 | b2 b1, a3 b1, a1 b1
@@@.OX @@..OX @@@@.X XXXXXX | d2 e3 d1 c2 d2 d1 d2 | d1 d2, c2 d2, e3 d2

--seed 7 --count 6
.O.OOX XOOOOX ..OOXX @@XXX XXX | b3 a3 b3 | a3 b3, a1 b3
..X.@X OOO.@X .OOOXX OOXXX XXX | d2 d1 d2 | d1 d2, a1 d2, b1 d2
.OOX.X ..O.OX @@XXXX XXX | a2 b2 d2 a1 a2 | b2 a2, a1 a2, e1 a2, d2 a2
..@@.X OOXXXX .OX OOX XXX | b1 a1 e1 b1 a3 | e1 b1, a1 b1
...X @.@X @@@X XXXX | b1 c1 a1 b2 b1 a1 b1 | a1 b1, c1 b1, b2 b1
.@@X ..@X .OXX OOOX XXXX | a2 b2 a1 a3 a2 a1 a2 | a1 a2, b2 a2, a3 a2

--seed 7 --count 3
.O.OOX XOOOOX ..OOXX @@XXX XXX | b3 a3 b3 | a3 b3, a1 b3
OO.OX O..OX .@@XX X@XX XXXX | c2 c1 a3 b2 c2 | b2 c2, a3 c2, c1 c2
.@@X ..@X .@@X XXXX | a2 a3 a1 b2 a2 a1 a2 | a1 a2, b2 a2, a3 a2

--seed 7 --count 9
.O.OOX XOOOOX ..OOXX @@XXX XXX | b3 a3 b3 | a3 b3, a1 b3
..X.@X OOO.@X .OOOXX OOXXX XXX | d2 d1 d2 | d1 d2, a1 d2, b1 d2
..OOOX @@X.OX XXX.OX OOOOOX XXXXXX | b1 a1 b1 | a1 b1, d2 b1, d3 b1
..@@.X OOXXXX .OX OOX XXX | b1 a1 e1 b1 a3 | e1 b1, a1 b1
OO.OX O..OX .@@XX XXXX | c2 c1 a3 b2 c2 | b2 c2, a3 c2, c1 c2
OOO.@X OO..@X .OOOXX XXXXX | d2 d1 a3 c2 d2 | d1 d2, c2 d2, a3 d2
O.@@@X ..@XXX OO.X XOOX XXXX | b2 c3 b1 a2 b2 b1 b2 | b1 b2, c3 b2, a2 b2
.@@X ..@X .@@X X@XX XXX | a2 a3 a1 b2 a2 a1 a2 | a1 a2, b2 a2, a3 a2
....OX @X@XXX @@@X XXXX | b1 c1 d1 a1 b1 b2 b1 | a1 b1, c1 b1, d1 b1

--seed 999999 --count 4
.OOO.X XO.OXX ..OOX @@XXX XXX | b3 a3 b3 | a3 b3, a1 b3, e1 b3
X.OOX XO.OX ..OOX @@XXX XXX | b3 a3 b3 | a3 b3, b1 b3
@..OX @.OOX @@X.X XXXXX | b1 b2 d3 c1 b1 | b2 b1, c1 b1, d3 b1
..OOX @..OX @@@XX XXXX | b1 c2 a1 b2 b1 a1 b1 | a1 b1, b2 b1, c2 b1

--seed 11 --count 16 --moves 1
@@XOX X..OX XOOOX OO.OX XXXXX | b2 | c2 b2, c4 b2
.OO.X .XOOX @@XXX @@X XXX | a2 | a1 a2, d1 a2
O.OX O.OX X.OX @@XX XXXX | b3 | b1 b3, b2 b3
X.O.@X .OOX@X OOX@@X XXXXXX | d1 | b1 d1, a2 d1
X.X@@X OOO.XX O.O.X XXXXX | d2 | b3 d2 d3 b1, d3 d2 b3 b1
O..@@X .O.X@X OOOOXX XXXXX | c1 | b1 c1, c2 c1
X.OXXX @XO..X @@.OXX XXXXX | c3 | d2 b1, e2 b1
.O.OXX OOOO.X .XXOOX X@@.OX XXXXXX | d4 | e2 d4, a3 d4
OO.X@X .O.X@X OOOO.X XXXXXX | e3 | c1 e3, c2 e3
XO.X@X .O.X@X OO.X@X OOOO.X XXXXXX | e4 | c1 e4, c2 e4, c3 e4
O.O.OX O.OOOX XX..OX @@.OOX XXXXXX | c4 | b1 c4 b2 c3, b2 c4 b1 c3, c3 c4 b1 b2, d3 c4 b1 b2
.OX@@X .O.X.X OOOOOX XXXXXX | e2 | a1 e2, a2 e2, c2 e2
..X@X OO.@X O.OXX .OOX XXXX | c2 | a1 c2, b1 c2, a4 c2
X...X OOOOX X.XXX @@X XXX | b3 | b1 b3 c1 d1, c1 b3 b1 d1, d1 b3 b1 c1
X@@@.X .X@XXX OOXX ..X XXX | e1 | a4 a2, b4 a2
..OX OOOX X.XX @@X XXX | b3 | a1 b3, b1 b3

--seed -9223372036854775808 --count 10 --moves 1
OO.X@X OOXX@X .OO.@X OOX.XX XXXXXX | d3 | c1 d3, d4 d3
..O.XX .OOX@X OX.@@X OOOXXX XXXX | c3 | a1 c3, b1 c3 a1 a2, d1 c3 a1 b1, a2 c3 a1 b1
OO.OX XO.OX X.OOX @@XXX XXXX | b3 | c1 b3, c2 b3
..OX@X OOO.@X XXXXXX | d2 | a1 d2, b1 d2
XO..@X .OOX@X .OOOXX XOOOX XXXXX | d1 | c1 d1, a2 d1, a3 d1
OO.@X .OX@X ..OXX OOOX XXXX | c1 | a2 c1 a3 b3, a3 c1 a2 b3, b3 c1 a2 a3
@@XO.X X..XXX O.OX OOOX XXXX | b2 | e1 b2, c2 b2, b3 b2
.O.OXX .XOO.X @@XXXX XXX | a2 | a1 a2, e2 a2
.XX@@X OO.X@X .OO..X OOOOOX XXXXXX | e3 | a1 e3, c2 e3, d3 e3
OO.X@X .OX@@X .OOX@X OOO..X XXXXXX | e4 | a2 c1, a3 c1, d4 c1

--seed 19 --count 6 --moves 2
.X.@X OO.@X O.OXX OOOX XXXX | c2 c1 c2 | c1 c2, a1 c2
.X.@X OO.@X .OOXX OOXX XXX | c2 c1 c2 | c1 c2, a1 c2
X.X.@X .OO.@X X.XOXX OOOOX XXXXX | d2 d1 d2 | d1 d2 b1 a2, b1 d2 d1 a2, a2 d2 b1 b3, b3 d2 b1 a2
.X.@X OO.@X X.OXX OOOX XXXX | c2 c1 c2 | c1 c2, a1 c2
..X.@X O.O.@X OO.OXX XOOOX XXXXX | d2 d1 d2 | d1 d2 a1 b1, a1 b1 d2 d1, b1 d2, b2 b1 d2 d1
.O..OX XOO.OX ..OOOX @@XXXX XXX | b3 a3 b3 | a3 b3, a1 b3, c1 b3, d1 b3, d2 b3

--seed 9223372036854775807 --count 1 --moves 2
.X.@X OO.@X .OOXX OOOX XXXX | c2 c1 c2 | c1 c2, a1 c2

--seed -5 --count 2 --moves 3
X@X..X .@XOXX .@XXX @@X XXX | a2 a3 a2 a1 a2 | a3 a2, d1 a2, e1 a2
OO.XX .OOXX ..OXX @@XX XXX | a3 b3 c1 a2 a3 | b3 a3, c1 a3, a2 a3

--seed 13 --count 40 --moves 3
.OO.X ..OOX @@XXX @@X XXX | a2 b2 d1 a1 a2 | b2 a2, a1 a2, d1 a2
O..@X OO.@X .X@@X XXXXX | c1 c2 a3 b1 c1 | c2 c1, b1 c1, a3 c1
..@@.X OOXXXX .OX OOX XXX | b1 a1 e1 b1 a3 | e1 b1, a1 b1
.OOOX ..O.X @@XXX XXX | a2 b2 d2 a1 a2 | b2 a2, a1 a2, d2 a2
OO.@X O..@X .OOXX XXXX | c2 c1 a3 b2 c2 | c1 c2, b2 c2, a3 c2
..OX OOOX ..XX @@@X XXXX | b3 a3 a1 b1 a1 | a3 b3, a1 b3, b1 b3
OOO.X .OOOX ..OXX @@XX XXX | a3 b3 d1 a2 a3 | b3 a3, d1 a3, a2 a3
X@X.X .@XXX .@X @@X XXX | a2 a3 a2 a1 a2 | a3 a2, d1 a2
@@@@@X ..@.@X .OXXXX OOX XXX | a2 b2 d2 a3 a2 | b2 a2, d2 a2, a3 a2
@..OX @.OOX @@X.X XXXXX | b1 b2 d3 c1 b1 | b2 b1, c1 b1, d3 b1
..OX .OOX @XOX @.OX XXXX | b4 a2 a1 b1 a1 | a2 b4 a1 b1, a1 b4, b1 b4 a1 a2
..O.@X OOO.@X XXXXXX | d2 d1 a1 b1 a1 | d1 d2, a1 d2, b1 d2
..OX .OOX @X.X @@@X XXXX | c3 a2 a1 b1 a1 | a2 c3 a1 b1, a1 c3, b1 c3 a1 a2
@@@.X ..@@X .OXXX OOX XXX | a2 b2 d1 a3 a2 | d1 a2, b2 a2, a3 a2
.O.@@X .OO.XX OOOOOX OOOXXX XXXX | d2 c1 a1 a2 a1 | a1 d2, a2 d2
OO.@.X O..@@X OOOXXX XXXX | c2 c1 e1 b2 c2 | c1 c2, e1 c2, b2 c2
@.O.X @..OX XOOOX XXXXX | b2 b1 d1 c2 b2 | b1 b2, d1 b2, c2 b2
XO.@@X .O..@X XOXXXX OOX XXX | c1 c2 d2 a2 c1 | d2 c1 c2 a2, c2 c1 d2 a2
@..OOX @.OO.X @@XXXX XXX | b1 b2 e2 c1 b1 | b2 b1, c1 b1, e2 b1
.OO.@X .OO.@X OOOXXX XXXX | d2 d1 a1 a2 a1 | d1 d2, a1 d2, a2 d2
O.@.OX ..@XOX OOXXXX XXX | b2 b1 d1 a2 b2 | b1 b2, d1 b2, a2 b2
.@XO.X .@XXXX X@X @@X XXX | a2 a1 a2 a3 a2 | a1 a2, e1 a2
.OOO.X ..OXXX @@XX XXX | a2 b2 e1 a1 a2 | b2 a2, a1 a2, e1 a2
.OOOX ..OOX @@X.X XXXXX | a2 b2 d3 a1 a2 | b2 a2, a1 a2, d3 a2
@..O.X @.OOOX XOOXXX XXXX | b1 b2 e1 c1 b1 | b2 b1, c1 b1, e1 b1
.OOOOX ..OO.X @@XXXX XXX | a2 b2 e2 a1 a2 | b2 a2, a1 a2, e2 a2
X.O..X XOX@@X OO.@XX XXXXXX | c3 b1 d1 e1 d1 | d1 c3, e1 c3
.@X.OX .@.OOX @@XOOX XXXXXX | c2 pass a1 a2 a1 | a1 c2, a2 c2, d1 c2
@..X@X @@@@@X XXXXXX O.X XXX | c1 b1 c1 d1 c1 | b1 c1, b4 c1
OO.@@X O..@.X OOOXXX OOOX XXXX | c2 c1 e2 b2 c2 | c1 c2, e2 c2, b2 c2
@.OO.X @..OXX XOOOX XXXXX | b2 b1 e1 c2 b2 | b1 b2, e1 b2, c2 b2
..@X O.@X X.@X OOXX XXXX | b3 a1 b1 b2 b1 | b1 b3 a1 b2, b2 b3 a1 b1, a1 b3 b1 b2
@@@@X .@X@X ...XX OOOOX XXXXX | c3 a2 a3 b3 a3 | a2 c3 a3 b3, b3 c3 a2 a3, a3 c3 a2 b3
.OOOX .O.OX @XOOX @.XXX XXX | a2 a1 b4 a2 c2 | b4 a2, a1 a2
O.@@X OO.XX ..OX OOOX XXXX | c2 b1 a3 b3 a3 | a3 c2, b3 c2
.XX@X O.@@X ...@X OOOXX XXXX | b2 c3 a3 b3 a3 | c3 b2 a3 b3, a1 b3, a3 b2 b3 c3, b3 b2 a3 c3
OOX.X ..@@X @@@@X XXXXX | d1 pass a2 b2 a2 | a2 d1, b2 d1
OO..OX OOOOOX ..XXXX @@X XXX | b3 a3 c1 d1 c1 | a3 b3, c1 b3, d1 b3
.OOXX .O.@X OO.@X XXXXX | c3 c2 a1 a2 a1 | c2 c3, a1 c3, a2 c3
..@XOX @@@.OX XXXXXX | d2 e1 a1 b1 a1 | a1 d2, b1 d2

--seed 14 --count 30 --moves 4
.O.X ..@X @@@X XXXX | a2 c1 a1 b2 a2 a1 a2 | c1 a2, b2 a2, a1 a2
O.OOOX ..OXXX @@.X XXXX | b2 c3 b1 a2 b2 b1 b2 | a2 b2, c3 b2, b1 b2
O.@@X ...@X @@@@X XXXXX | b2 b1 a2 c2 b2 a2 b2 | b1 b2, a2 b2, c2 b2
...OX @.@XX @@@X XXXX | b1 c1 a1 b2 b1 a1 b1 | a1 b1, c1 b1, b2 b1
@..OX @@.OX X.OOX XXXXX | c1 b3 b1 c2 c1 b1 c1 | b1 c1, c2 c1, b3 c1
..@X O.@X OO.X XXXX | b1 c3 a1 b2 b1 a1 b1 | b2 b1, c3 b1, a1 b1
OO.OX ...OX @@@XX XXXX | c2 c1 b2 a2 c2 b2 c2 | a2 c2, b2 c2, c1 c2
O..@X .X@@X @@@.X XXXXX | b1 c1 d3 a2 b1 b2 b1 | c1 b1, a2 b1, d3 b1
.OOX ..OX .@XX @@X XXX | a2 b2 a1 a3 a2 a1 a2 | b2 a2, a3 a2, a1 a2
.@@@@X ..@XXX O.@X OOXX XXX | a2 b3 a1 b2 a2 a1 a2 | a1 a2, b2 a2, b3 a2
OO.X ..@X @.@X @@@X XXXX | b2 c1 a2 b3 b2 a2 b2 | c1 b2, a2 b2, b3 b2
.@@@X .X@.X .@@@X XXXXX | a2 a3 d2 a1 a2 b2 a2 | a1 a2, d2 a2, a3 a2
OOOX ...X @.@X @@@X XXXX | b2 c2 a2 b3 b2 a2 b2 | a2 b2, c2 b2, b3 b2
O.OX ..OX @.OX @@XX XXXX | b2 b1 a2 b3 b2 a2 b2 | a2 b2, b3 b2, b1 b2
OO.@X O..@X OOO.X XXXXX | c2 d3 c1 b2 c2 c1 c2 | c1 c2, d3 c2, b2 c2
X@@@X ..@.X .@@XX XXXX | a2 a3 d2 b2 a2 a1 a2 | b2 a2, d2 a2, a3 a2
O..@X O.@@X OO.@X XXXXX | b1 c3 c1 b2 b1 c1 b1 | c1 b1, b2 b1, c3 b1
.....X @X@XXX @@@X @@@X XXXX | b1 c1 d1 a1 b1 b2 b1 | a1 b1, c1 b1, d1 b1, e1 b1
@@@XX ..@@X .O.@X OOXXX XXXX | a2 c3 b2 a3 a2 b2 a2 | b2 a2, c3 a2, a3 a2
XOOOOX ..OX.X @@XOOX XXXXXX | a2 b2 e2 d3 a2 a1 a2 | b2 a2, e2 a2
.OOO.X X..OXX @@@XX XXXX | b2 c2 e1 a1 b2 a2 b2 | c2 b2, a1 b2, e1 b2
OOOOX ...OX @.@XX @@@X XXXX | b2 a2 c2 b3 b2 c2 b2 | a2 b2, c2 b2, b3 b2
X@@@.X ..@XXX .OXX OOX XXX | a2 b2 e1 a3 a2 a1 a2 | e1 a2, b2 a2, a3 a2
@..OOX @.OOXX .OOXX XXXX | b1 a3 c1 b2 b1 c1 b1 | b2 b1, a3 b1, c1 b1
@...OX @@.@XX @@@@X XXXXX | c1 d1 b1 c2 c1 b1 c1 | b1 c1, d1 c1, c2 c1
@@.X ..OX .OOX OOXX XXX | a2 c1 b2 a3 a2 b2 a2 | c1 a2, b2 a2, a3 a2
OO.@X O..@X OO.@X OOOXX XXXX | c2 c1 b2 c3 c2 b2 c2 | c1 c2, c3 c2, b2 c2
...OX @X@XX @@@.X XXXXX | b1 a1 d3 c1 b1 b2 b1 | a1 b1, c1 b1, d3 b1
X@@X ..@X .@@X .XXX XXX | a2 a3 a4 b2 a2 a1 a2 | b2 a2, a3 a2, a4 a2
X@@.OX ..@XOX OOXXXX XXX | a2 b2 d1 e1 a2 a1 a2 | d1 a2, b2 a2

--seed 15 --count 20 --moves 5
..@X.X @.@.OX @@@XXX XXXX | b1 e1 d2 e1 a1 b2 b1 a1 b1 | a1 b1, b2 b1, d2 b1, e1 b1
....X O.@@X .@@@X XXXXX | b1 a1 c1 d1 a3 b2 b1 c1 b1 | c1 b1 d1 a3, d1 b1 c1 a3, b2 b1 c1 d1, a3 b1 c1 d1, a1 b1 c1 d1
.X@@X ..@@X O.@@X .@@.X XXXXX | b2 a1 a4 b3 d4 a2 b2 b1 b2 | b3 b2 a1 a2, a4 b2 a1 a2, d4 b2 a1 a2, a1 b2, a2 b2 a4 a1
..XOOX @X@.OX @@@XOX XXXXXX | b1 a1 b1 d2 c1 b2 b1 c1 b1 | a1 b1, d2 b1
OO.XX ...OX @.OOX @@.OX XXXXX | b2 c1 a2 c2 c4 b3 b2 a2 b2 | a2 b2 c1 c2, b3 b2 c1 c2, c4 b2 c1 c2, c1 b2 c2 c4, c2 b2 c1 c4
X.XOOX @.@.OX @@@XXX XXXX | b1 b2 b1 d2 a1 c1 b1 a1 b1 | b2 b1, d2 b1
X@@XOX .@..OX .@XXOX @@XOOX XXXXXX | a2 a3 d2 e1 a2 a1 c2 e2 a2 | c2 a2, a3 a2, d2 a2
.@@X .X@X X@@X O.@X XXXX | a2 a1 a2 b4 b2 a3 a2 b2 a2 | a1 a2, b4 a2
@@..XX ...OXX O.OXX OOOX XXXX | b2 c2 d1 c1 a2 b3 b2 a2 b2 | c1 b2, a2 b2, d1 b2, c2 b2, b3 b2
XX@@X O..@X .@@@X XXXXX | b2 c2 b1 a3 b2 a1 b2 b1 b2 | c2 b2, a3 b2
..@.X .@@@X @@XXX XXX | a1 pass b1 a2 a1 b1 d1 pass a1 | b1 a1, d1 a1, a2 a1
.@@X.X ..@.OX .OXXOX OOOXXX XXXX | a2 e1 d2 b2 a1 a3 a2 a1 a2 | a1 a2, b2 a2, d2 a2, e1 a2, a3 a2
.@@X ..@X .O.X .OOX XXXX | a2 b2 a3 a4 c3 a1 a2 a3 a2 | a1 a2 a3 a4, b2 a2 a3 a4, c3 a2 a3 a4, a3 a2 c3 a4, a4 a2 a3 c3
@...X @@.OX @.OOX @.OOX XXXXX | c1 d1 b4 b3 b1 c2 c1 b1 c1 | b1 c1 d1 b3, c2 c1 d1 b3, b3 b4 c1 d1, b4 c1 d1 b3, d1 c1 b3 b4
.X@@X O.X@X .@@@X XXXXX | b2 a1 b2 a3 b1 c2 b2 b1 b2 | a3 b2, a1 b2
XOOXXX ..O..X @@.OOX XXXXXX | a2 b2 a2 a1 d2 e2 c3 e2 a2 | b2 a2, c3 a2, d2 a2, e2 a2
....X O.@@X OO.XX XXXX | b1 a1 c1 d1 c3 b2 b1 c1 b1 | c1 b1 d1 c3, d1 b1 c1 c3, b2 b1 c1 d1, c3 b1 c1 d1, a1 b1 c1 d1
...O.X @XOXXX @.OX @@.X XXXX | b1 c1 c4 b3 e1 a1 b1 b2 b1 | a1 b1 e1 b3, b3 b1 e1 c1, c4 b1 e1 b3, c1 b1 e1 b3, e1 b1 c4 b3
..@@@X .@@XXX @@.X XXXX | a1 pass b1 a2 a1 b1 c3 pass a1 | b1 a1, a2 a1, c3 a1
@.OX @.OX ...X OO.X XXXX | b3 a3 b2 c3 c4 b1 b3 b2 b3 | b1 b3 c3 b2, b2 b3 c3 b1, a3 b3 b1 b2, c3 b3 b1 b2, c4 b3 b1 b2
