# A large island, and a chain of small ones that leads away from it.
seed 7
seasons 160

#      name     room  voles at the start
island Hamar    160   90
island Linga    50    20
island Holm     36    12
island Skerry   24    8
island Stack    30    0
island Farray   60    16

#     between         meters
route Hamar  Linga    300
route Hamar  Holm     700
route Linga  Holm     350
route Holm   Skerry   250
route Skerry Stack    300
route Stack  Farray   600
