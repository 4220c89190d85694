item LAMP Great lantern
slot both_hands
dye gold
swap right_arm left_arm right_sleeve left_sleeve for carrying
swap right_hand left_hand right_glove left_glove for carrying
rule carried under right_hand left_hand facing front
layer carried
  front back: glow tint oval 0 205 60 56
  front back: glow tint oval 0 205 42 40
  front back: wood tube 3 M-13 178 C-22 148 22 148 13 178
  front back: dye M-21 184 H21 L25 226 H-25Z
  front: white tint M0 191 Q17 212 0 220 Q-17 212 0 191Z
  front: pair ink line 2 M-13 184 L-15 226
  front back: wood M-9 172 H9 L27 186 H-27Z
  front back: wood box -28 225 56 8
  side: glow tint oval 50 202 48 54
  side: glow tint oval 50 202 36 38
  side: wood tube 3 M40 174 C32 144 72 144 64 174
  side: dye M31 181 H73 L77 223 H27Z
  side: white tint M52 188 Q69 209 52 217 Q35 209 52 188Z
  side: ink line 2 M39 181 L37 223 M65 181 L67 223
  side: wood M43 169 H61 L79 183 H25Z
  side: wood box 24 222 56 8

item CHST Treasure chest
slot both_hands
dye walnut
swap right_arm left_arm right_sleeve left_sleeve for carrying
swap right_hand left_hand right_glove left_glove for carrying
rule carried under right_hand left_hand facing front
layer carried
  front back: dye M-38 210 V180 Q-38 163 -24 163 H24 Q38 163 38 180 V210Z
  front back: pair brass box -29 163 7 47
  front back: ink line 2 M-38 183 H38
  front: brass box -6 178 12 13
  side: dye M26 206 V180 C26 152 76 152 76 180 V206Z
  side: brass box 26 177 50 6
  side: brass line 2 oval 51 193 6 6

item SWRD Sword
slot right_hand
dye gold
layer right_prop
  front back: metal M-53 180 L-72 122 L-70 108 L-61 119 L-42 177Z
  front back: wood tube 4 M-47 180 L-40 202
  front back: dye tube 4 M-59 182 L-36 175
  side: metal M25 171 L60 121 L73 115 L70 128 L34 178Z
  side: wood tube 4 M29 175 L15 195
  side: dye tube 4 M20 167 L40 181

item STAF Staff
slot right_hand
dye sky
layer right_prop
  front back: glow tint oval -62 102 22 22
  front back: wood tube 5 M-31 258 L-60 114
  front back: dye M-66 84 L-52 100 L-59 118 L-73 104Z
  side: glow tint oval 60 100 22 22
  side: wood tube 5 M-6 254 L55 112
  side: dye M68 83 L70 104 L54 116 L50 96Z

item SHLD Shield
slot left_hand
dye indigo
rule left_prop over left_hand left_glove facing front left
rule left_prop under left_arm facing right
layer left_prop
  front: metal M-70 162 L-46 154 L-22 162 Q-20 204 -46 220 Q-72 204 -70 162Z
  front: dye M-64 167 L-46 161 L-28 167 Q-28 200 -46 212 Q-64 200 -64 167Z
  front: white line 4 M-46 170 V200 M-56 181 H-36
  back: wood M-70 162 L-46 154 L-22 162 Q-20 204 -46 220 Q-72 204 -70 162Z
  left: metal M-2 160 L20 152 L42 160 Q44 202 20 218 Q-4 202 -2 160Z
  left: dye M4 165 L20 159 L36 165 Q36 198 20 210 Q4 198 4 165Z
  left: white line 4 M20 168 V198 M11 179 H29
  right: wood M-2 160 L20 152 L42 160 Q44 202 20 218 Q-4 202 -2 160Z

item BOWS Bow
slot left_hand
dye walnut
layer left_prop
  front back: ink line 1 M-68 136 V244
  front back: dye tube 4 M-68 136 Q-22 190 -68 244
  side: ink line 1 M14 130 L-4 232
  side: dye tube 4 M14 130 Q44 188 -4 232

item BOOK Spellbook
slot left_hand
dye crimson
layer left_prop
  front back: white M-66 192 L-40 188 L-35 222 L-61 226Z
  front back: dye M-69 188 L-41 184 L-36 218 L-64 222Z
  front: brass oval -53 206 5 5
  side: white M18 154 L48 160 L42 190 L12 184Z
  side: dye M15 150 L45 156 L39 190 L9 184Z
  side: brass oval 29 167 5 5

item QUIV Quiver
slot back
dye walnut
rule pack over cloak facing back
layer pack
  front back: wood line 2 M-34 142 L-52 116 M-28 138 L-42 110
  front back: white M-48 122 L-60 116 L-60 102 L-48 108Z
  front back: white M-40 116 L-50 108 L-48 95 L-37 103Z
  front back: dye M-42 140 L-24 127 L28 194 Q26 208 12 207Z
  front back: brass tube 3 M-39 146 L-20 132
  side: wood line 2 M-38 140 L-50 112
  side: white M-46 122 L-57 114 L-55 100 L-44 108Z
  side: dye M-47 138 L-29 131 L-10 196 Q-16 207 -27 203Z
layer strap
  front: dye tube 4 M-20 133 L22 178
  side: dye tube 4 M-10 132 Q22 130 16 174

item PACK Backpack
slot back
dye teal
layer pack
  front back: white tube 18 M-32 134 H32
  front back: dye M-29 144 H29 L32 192 Q32 202 22 202 H-22 Q-32 202 -32 192Z
  back: dark M-29 144 H29 V164 Q0 178 -29 164Z
  back: brass box -4 165 8 11
  side: dye M-14 142 H-44 Q-54 170 -50 194 Q-48 202 -14 200Z
  side: white oval -34 133 12 11
  side: dark M-14 143 H-44 L-49 164 Q-30 166 -14 156Z
layer strap
  front: pair dark tube 4 M-17 132 Q-12 156 -22 172
  side: dark tube 4 M-14 134 C18 124 18 170 -16 174

item WING Wings
slot back
dye linen
hide cloak drape
layer pack
  front back: pair dye M-6 150 Q-36 104 -92 100 Q-94 120 -82 130 Q-90 146 -72 154 Q-74 172 -54 170 Q-46 186 -6 168Z
  front back: pair dark line 2 M-80 130 L-52 132 M-70 153 L-42 148 M-53 168 L-32 158
  side: dye M-12 148 Q-36 104 -84 98 Q-88 120 -76 130 Q-84 146 -66 154 Q-68 172 -50 170 Q-42 184 -12 166Z
  side: dark line 2 M-74 130 L-50 132 M-64 153 L-40 148
