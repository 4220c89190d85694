item TUNC Tunic
slot top
dye linen
layer shirt
  front back: dye M-9 129 Q-27 130 -27 146 L-23 178 L-29 208 Q0 215 29 208 L23 178 L27 146 Q27 130 9 129 Q0 136 -9 129Z
  front back: dark line 3 M-25 203 Q0 209 25 203
  front: dark line 2 M0 135 V154 M-4 141 H4 M-4 148 H4
  side: dye M-9 129 Q-19 132 -18 150 L-17 178 L-22 208 Q0 214 23 208 L19 178 Q21 142 9 130Z
  side: dark line 3 M-19 203 Q0 208 20 203
layer right_sleeve left_sleeve
  front back: dye tube 14 M-26 141 Q-36 155 -41 176
  side: dye tube 14 M-3 143 Q-3 167 11 177
layer right_sleeve left_sleeve as carrying
  front: dye tube 14 M-26 141 L-39 163 L-25 161
  back: dye tube 14 M-26 141 L-37 163
  side: dye tube 14 M-3 143 L16 160 L34 157

item ROBE Robe
slot top
dye indigo
layer shirt
  front back: dye M-9 129 Q-27 130 -27 146 L-23 178 L-36 250 Q0 258 36 250 L23 178 L27 146 Q27 130 9 129 Q0 136 -9 129Z
  front back: brass line 3 M-32 244 Q0 251 32 244
  front: brass line 3 M-9 133 L0 150 L9 133 M0 150 V247
  side: dye M-9 129 Q-19 132 -18 150 L-17 178 L-30 250 Q0 257 28 250 L19 178 Q21 142 9 130Z
  side: brass line 3 M-26 244 Q0 250 25 244
layer right_sleeve left_sleeve
  front back: dye M-22 133 Q-40 134 -57 180 L-30 192 Q-28 160 -20 148Z
  front back: brass line 3 M-53 177 L-32 186
  side: dye M-11 142 Q-3 130 5 142 Q6 164 22 172 L6 200 Q-16 176 -11 142Z
  side: brass line 3 M17 173 L5 194

item SAIL Striped shirt
slot top
dye sky
rule shirt under trousers
layer shirt
  front back: white M-9 129 Q-27 130 -27 146 L-22 178 L-23 196 H23 L22 178 L27 146 Q27 130 9 129 Q0 138 -9 129Z
  front back: dye line 4 M-23 143 H23 M-23 153 H23 M-21 163 H21 M-20 173 H20 M-20 183 H20
  side: white M-9 129 Q-19 132 -18 150 L-16 196 H18 Q22 142 9 130Z
  side: dye line 4 M-14 143 H12 M-15 153 H15 M-14 163 H16 M-14 173 H16 M-14 183 H16
layer right_sleeve left_sleeve
  front back: dye tube 15 M-26 141 L-33 154
  side: dye tube 15 M-3 143 L-1 157
layer right_sleeve left_sleeve as carrying
  front back: dye tube 15 M-26 141 L-32 151
  side: dye tube 15 M-3 143 L7 152

item JERK Jerkin
slot armor
dye walnut
layer vest
  front: pair dye M-11 129 L-22 132 Q-20 150 -26 156 L-25 196 L-5 200 L-4 158Z
  front: brass line 2 M-7 162 L7 168 L-7 174 L7 180
  back: dye M-22 132 Q0 128 22 132 Q20 150 26 156 L25 197 H-25 L-26 156 Q-20 150 -22 132Z
  side: dye M-10 129 Q-20 134 -19 152 V197 L21 200 Q23 150 6 130Z

item TABD Tabard
slot armor
dye crimson
rule vest over belt
layer vest
  front back: dye M-20 130 L-10 129 Q0 140 10 129 L20 130 L16 180 L18 220 L0 230 L-18 220 L-16 180Z
  front back: brass M0 150 L9 165 L0 180 L-9 165Z
  side: dye M-9 128 Q-22 132 -21 152 L-25 222 H-14 L-10 142 H8 L15 222 H26 L22 156 Q20 134 9 128Z

item PLAT Plate armor
slot armor
dye silver
rule shoulders over right_sleeve left_sleeve right_arm left_arm
layer vest
  front back: dark M-24 180 H24 L30 204 Q0 213 -30 204Z
  front back: dye M-11 129 Q-29 132 -28 152 L-23 182 Q0 190 23 182 L28 152 Q29 132 11 129 Q0 138 -11 129Z
  front: light line 3 M-15 148 Q-16 160 -12 170
  front: dark line 2 M0 138 V184
  side: dark M-18 180 H20 L24 205 Q0 211 -23 205Z
  side: dye M-10 128 Q-22 134 -20 154 L-18 183 Q0 188 20 183 Q32 148 9 129Z
layer shoulders
  front back: pair dye M-18 132 Q-42 122 -45 152 Q-28 154 -18 132Z
  side: dye M-17 151 C-18 124 14 124 13 151 Q-2 156 -17 151Z

item TROU Trousers
slot legs
dye charcoal
layer trousers
  front back: dye M-23 181 H23 L24 212 L22 244 H4 L0 205 L-4 244 H-22 L-24 212Z
  side: dark M0 190 H18 V243 H0Z
  side: dye M-17 181 H19 Q18 200 8 208 L4 244 H-15Z

item KILT Kilt
slot legs
dye teal
layer trousers
  front back: dye M-23 181 H23 L32 224 Q0 231 -32 224Z
  front back: pair dark line 3 M-15 185 L-20 223 M-5 185 L-7 225
  front back: light line 2 M-25 200 H25 M-28 214 H28
  side: dye M-17 181 H19 L26 224 Q0 230 -25 224Z
  side: dark line 3 M-9 185 L-14 223 M1 185 V225 M11 185 L15 223
  side: light line 2 M-19 200 H20 M-21 214 H22

item BOOT Tall boots
slot feet
dye walnut
rule shoes over trousers
layer shoes
  front back: pair dye M-22 230 H-4 V263 H-28 Q-31 252 -22 248Z
  front back: pair light box -24 225 22 9
  side: dark M0 228 H18 V247 Q31 249 30 261 H0Z
  side: dye M-15 230 H4 V248 Q17 251 16 263 H-15Z
  side: light box -17 225 23 9

item SHOE Curled shoes
slot feet
dye crimson
layer shoes
  front back: pair dye M-4 246 V263 H-25 Q-36 259 -36 245 Q-29 252 -21 246Z
  front back: pair brass oval -36 244 3 3
  side: dark M0 245 H17 Q28 252 35 243 Q36 258 26 261 H0Z
  side: dye M-15 246 H3 Q14 254 21 245 Q22 260 12 263 H-15Z
  side: brass oval 21 244 3 3
