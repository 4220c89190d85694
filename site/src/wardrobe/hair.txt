item LONG Long hair
slot hair
dye ginger
layer back_hair
  front: dark M-43 80 Q-56 130 -50 168 Q-40 164 -34 172 H34 Q40 164 50 168 Q56 130 43 80Z
  back: dye M-44 80 Q-54 125 -44 166 Q-34 160 -26 174 Q-12 168 0 180 Q12 168 26 174 Q34 160 44 166 Q54 125 44 80Z
  back: pair dark line 2 M-26 112 Q-30 140 -25 160 M-8 122 V162
  side: dye M-42 76 Q-56 125 -48 170 Q-38 164 -32 174 Q-24 166 -17 168 Q-20 130 -4 92Z
  side: dark line 2 M-34 112 Q-39 138 -34 158
layer back_hair as tucked
  front: dark M-38 80 Q-42 116 -24 130 H24 Q42 116 38 80Z
  side: dye M-38 80 Q-42 116 -18 126 L0 92Z
  back: dye M-40 84 Q-42 120 -18 128 H18 Q42 120 40 84Z
layer back_hair as pinned
  front back: pair dye oval -45 72 13 15
  side: dye oval -44 76 14 16
layer hair
  front: dye M-39 112 C-60 60 -30 42 0 44 C30 42 60 60 39 112 Q36 84 8 66 Q-6 84 -32 86Z
  front: light line 3 M-28 62 Q-20 53 -8 52
  back: dye tint oval 0 96 43 32
  back: dye M-47 106 C-54 24 54 24 47 106
  back: light line 3 M-26 62 Q0 48 26 62
  side: dye M42 80 C42 34 -54 30 -44 96 Q-40 116 -22 121 Q0 112 4 80 Q18 84 28 72Z
  side: light line 3 M-24 60 Q-10 50 8 53
layer hair as tucked flattened
  front: dye M-37 112 C-52 66 -26 49 0 49 C26 49 52 66 37 112 Q34 88 8 72 Q-6 86 -30 88Z
  back: dye M-40 104 C-52 32 52 32 40 104 Q28 128 0 127 Q-28 128 -40 104Z
  side: dye M40 83 C36 38 -46 38 -40 96 Q-38 114 -22 121 Q2 112 8 84 Q20 86 29 76Z

item BRAD Twin braids
slot hair
dye gold
rule back_hair over shirt vest right_sleeve left_sleeve right_arm left_arm facing front
layer back_hair
  front back: pair dye M-36 156 L-44 176 L-35 172 L-28 177Z
  front back: pair dye oval -36 148 7 10
  front back: pair dye oval -37 133 8 10
  front back: pair dye oval -38 117 9 11
  front back: pair white box -41 156 10 4
  side: dye M-22 156 L-30 176 L-21 172 L-14 177Z
  side: dye oval -22 148 7 10
  side: dye oval -23 133 8 10
  side: dye oval -24 117 9 11
layer hair as plain tucked flattened
  front: dye M-38 108 C-56 62 -26 47 0 47 C26 47 56 62 38 108 Q34 84 0 68 Q-34 84 -38 108Z
  front: dark line 2 M0 49 V67
  back: dye M-40 104 C-54 28 54 28 40 104 Q28 124 0 118 Q-28 124 -40 104Z
  back: dark line 2 M0 49 V117
  side: dye M40 80 C38 36 -48 36 -41 96 Q-38 114 -22 118 Q-2 110 2 86 Q22 84 32 72Z

item PONY Ponytail
slot hair
dye plum
rule back_hair over hair facing back
layer back_hair as plain pinned
  front: dark M10 52 C40 18 72 56 56 96 Q50 120 60 138 Q28 128 30 90Z
  back: dye M0 62 C30 70 20 120 12 134 Q6 150 12 164 C-24 146 -26 70 0 62Z
  back: dark line 2 M0 80 Q-6 112 0 138
  back: brass oval 0 65 8 5
  side: dye M-32 62 C-60 30 -84 70 -68 108 Q-62 128 -70 146 C-36 130 -52 92 -36 78Z
  side: brass tube 5 M-41 56 L-45 70
layer back_hair as tucked
  front: nothing
layer hair as plain tucked flattened
  front: dye M-39 100 C-54 30 54 30 39 100 L30 78 L20 84 L10 72 L-4 84 L-12 72 L-30 82Z
  back: dye M-40 102 C-54 29 54 29 40 102 Q26 120 0 120 Q-26 120 -40 102Z
  side: dye M41 82 C38 36 -48 36 -41 96 Q-38 112 -24 116 Q-6 106 2 80 L10 90 L18 76 L26 82 L31 74Z

item CROP Spiky crop
slot hair
dye charcoal
layer hair
  front: dye M-39 94 L-50 72 L-41 68 L-44 48 L-28 51 L-22 32 L-8 44 L6 28 L14 44 L34 37 L34 54 L50 58 L43 70 L48 78 L39 94 L31 76 L18 81 L10 70 L-4 80 L-14 70 L-31 78Z
  back: dye M-39 100 L-50 72 L-41 68 L-44 48 L-28 51 L-22 32 L-8 44 L6 28 L14 44 L34 37 L34 54 L50 58 L43 70 L48 78 L39 100 L26 116 L14 112 L0 121 L-14 112 L-26 116Z
  side: dye M-26 116 L-44 102 L-41 92 L-52 76 L-40 68 L-44 48 L-26 50 L-20 32 L-6 44 L10 30 L16 46 L38 42 L34 58 L48 70 L34 78 L24 72 L8 80 L4 96 L-10 98Z
layer hair as tucked flattened
  front: dye M-39 96 C-50 34 50 34 39 96 L31 80 L18 85 L10 75 L-4 85 L-14 75 L-31 82Z
  back: dye M-39 100 C-52 32 52 32 39 100 L26 116 L14 112 L0 121 L-14 112 L-26 116Z
  side: dye M-26 116 L-40 100 C-48 36 36 38 40 82 L24 77 L8 84 L4 96 L-10 98Z

item CURL Big curls
slot hair
dye walnut
layer back_hair as plain pinned
  front: dye M-38 116 A15 15 0 0 1 -55 92 A16 16 0 0 1 -50 66 H50 A16 16 0 0 1 55 92 A15 15 0 0 1 38 116Z
layer back_hair as tucked
  front: dark M-38 80 Q-42 116 -24 126 H24 Q42 116 38 80Z
  side back: nothing
layer hair
  front: dye M-52 72 A16 16 0 0 1 -40 42 A18 18 0 0 1 -14 30 A19 19 0 0 1 14 30 A18 18 0 0 1 40 42 A16 16 0 0 1 52 72 A12 12 0 0 1 30 76 A12 12 0 0 1 10 72 A12 12 0 0 1 -10 72 A12 12 0 0 1 -30 76 A12 12 0 0 1 -52 72Z
  back: dye M-52 72 A16 16 0 0 1 -40 42 A18 18 0 0 1 -14 30 A19 19 0 0 1 14 30 A18 18 0 0 1 40 42 A16 16 0 0 1 52 72 A16 16 0 0 1 46 102 A18 18 0 0 1 16 118 A20 20 0 0 1 -16 118 A18 18 0 0 1 -46 102 A16 16 0 0 1 -52 72Z
  side: dye M-52 72 A16 16 0 0 1 -40 42 A18 18 0 0 1 -14 30 A19 19 0 0 1 14 32 A17 17 0 0 1 38 48 A14 14 0 0 1 28 75 A13 13 0 0 1 6 82 Q4 104 -14 114 A19 19 0 0 1 -46 102 A16 16 0 0 1 -52 72Z
  all: light line 2 M-30 54 q2 -9 11 -7 M-4 44 q6 -6 13 0 M14 58 q8 -4 12 4
layer hair as tucked flattened
  front: dye M-40 90 C-44 36 44 36 40 90 Q30 90 28 78 A11 11 0 0 1 10 76 A12 12 0 0 1 -10 76 A11 11 0 0 1 -28 78 Q-30 90 -40 90Z
  back: dye M-40 72 C-30 42 30 42 40 72 Q48 90 40 104 A16 16 0 0 1 14 118 A20 20 0 0 1 -14 118 A16 16 0 0 1 -40 104 Q-48 90 -40 72Z
  side: dye M-40 102 C-50 36 34 38 39 76 A12 12 0 0 1 22 78 A11 11 0 0 1 6 84 Q4 104 -14 114 A16 16 0 0 1 -40 102Z
