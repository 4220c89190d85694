item CAPE Cape
slot cloak
dye crimson
rule drape under right_arm left_arm facing front
rule drape under right_arm facing right
rule drape under left_arm facing left
layer cloak
  front: dark M-26 134 Q-52 180 -60 244 Q0 254 60 244 Q52 180 26 134Z
  back: dye M-12 127 Q-32 128 -35 146 Q-42 200 -58 244 Q-30 254 -18 248 Q0 257 18 248 Q30 254 58 244 Q42 200 35 146 Q32 128 12 127Z
  back: pair dark line 2 M-12 156 Q-13 206 -18 244 M-26 176 Q-30 214 -39 242
  side: dark M-12 134 Q-30 190 -40 246 L-6 248 L4 140Z
layer drape
  front: pair dye M0 137 L-10 127 Q-30 127 -36 142 Q-56 188 -61 244 L-40 249 Q-32 190 -18 146Z
  front: brass oval 0 137 5 5
  side: dye M13 135 L8 127 H-12 Q-26 134 -30 160 Q-40 210 -62 240 Q-42 252 -22 248 Q-12 190 2 148Z
  side: dark line 2 M-22 176 Q-28 216 -40 243

item FURS Fur cloak
slot cloak
dye charcoal
rule cloak over pack facing back side
layer cloak
  front: dark M-30 134 Q-56 180 -58 236 H58 Q56 180 30 134Z
  back: dye M-32 134 Q-56 170 -58 236 L-44 230 L-32 241 L-16 233 L0 243 L16 233 L32 241 L44 230 L58 236 Q56 170 32 134Z
  side: dye M-18 132 Q-46 170 -52 236 L-40 231 L-30 241 L-18 233 L-4 240 L4 134Z
layer mantle
  front back: white M-14 124 Q-36 122 -46 142 L-40 143 L-44 155 L-31 150 L-26 160 L-17 151 L-8 157 L0 146 L8 157 L17 151 L26 160 L31 150 L44 155 L40 143 L46 142 Q36 122 14 124Z
  side: white M-12 122 Q-30 124 -35 146 L-28 146 L-27 158 L-16 151 L-8 159 L1 150 L12 157 L15 147 L23 146 Q20 128 10 124Z

item PNCH Poncho
slot cloak
dye ginger
hide shoulders
rule drape over right_sleeve left_sleeve right_arm left_arm
rule drape under carried facing front
layer drape
  front back: dye M-11 127 Q-36 128 -50 168 L0 200 L50 168 Q36 128 11 127 L0 138Z
  front back: white line 3 M-44 163 L0 191 L44 163
  front back: dark line 3 M-41 155 L0 181 L41 155
  side: dye M-10 127 Q-24 134 -32 190 L0 170 L28 180 Q24 136 10 127Z
  side: white line 3 M-28 179 L0 162 L24 170

item SCRF Long scarf
slot neck
dye gold
rule pendant over vest
layer pendant
  front: dye M5 134 H18 L21 202 H7Z
  front: white line 3 M9 190 H18 M9 196 H19
  side: dye M10 134 H20 L28 202 H17Z
  back: dye M-18 134 H-6 L-8 170 H-21Z
layer collar
  front back: dye tube 11 M-18 127 Q0 138 18 127
  side: dye tube 11 M-13 127 Q0 134 13 130

item RUFF Ruff
slot neck
dye linen
swap back_hair for pinned
layer collar
  all: dye M-24 116 Q-44 114 -42 126 Q-44 136 -30 136 Q-26 146 -14 141 Q0 150 14 141 Q26 146 30 136 Q44 136 42 126 Q44 114 24 116Z
  all: pair dark line 2 M-8 128 L-13 138 M-18 124 L-29 133 M-26 120 L-38 125

item AMUL Amulet
slot neck
dye teal
layer pendant
  front: brass line 2 M-11 129 Q-10 148 0 156 Q10 148 11 129
  front: brass oval 0 161 8 8
  front: dye oval 0 161 4 4
  side: brass line 2 M-9 129 Q14 136 20 156
  side: dye oval 21 161 3 7
  back: brass line 2 M-11 130 Q0 135 11 130

item BELT Belt and pouch
slot waist
dye walnut
layer belt
  front back: dye box -25 177 50 9
  front: brass box -6 175 12 13
  front back: light M17 181 H32 V197 Q24 203 17 197Z
  side: dye box -19 177 40 9
  left: light M-15 181 H2 V197 Q-7 203 -15 197Z

item SASH Sash
slot waist
dye plum
rule belt over pendant facing front
layer belt
  front back: dark M-20 184 L-34 216 L-24 213 L-17 221 L-13 184Z
  front back: dye M-25 172 Q0 177 25 172 L26 187 Q0 192 -26 187Z
  front: dye oval -18 183 6 6
  right: dark M-8 184 L-18 216 L-9 213 L-1 220 V184Z
  side: dye box -20 173 41 15

item GLOV Gloves
slot gloves
dye walnut
layer right_glove left_glove
  front back: dye oval -44 190 9 9
  front back: light M-52 176 L-32 172 L-34 182 L-52 185Z
  side: dye oval 23 184 9 9
  side: light M14 168 L20 174 L14 189 L5 186Z
layer right_glove left_glove as carrying
  front: dye oval -11 159 9 9
  front: light M-27 151 L-18 152 V168 L-26 171Z
  side: dye oval 48 154 9 9
  side: light M32 147 L40 147 L42 163 L35 167Z
  back: nothing

item GAUN Gauntlets
slot gloves
dye silver
layer right_glove left_glove
  front back: dye M-55 168 L-30 166 L-35 184 L-34 196 L-43 201 L-54 196 L-52 185Z
  front back: dark line 2 M-50 184 L-37 182 M-51 191 L-36 190
  side: dye M10 162 L21 175 L32 178 L33 190 L22 195 L14 189 L-2 184Z
  side: dark line 2 M19 176 L14 187 M26 178 L21 192
layer right_glove left_glove as carrying
  front: dye M-35 150 L-17 151 L-5 149 L-1 159 L-5 169 L-17 168 L-33 174Z
  back: nothing
