item BODY Body
# The body is always there and is in no wardrobe, so its slot is never used.
slot top
rule torso under shirt vest belt
rule legs under trousers shoes
rule head under hair hat
rule right_arm under right_sleeve right_hand
rule left_arm under left_sleeve left_hand
rule right_hand under right_glove
rule left_hand under left_glove
rule right_arm under right_prop carried facing front
rule left_arm under left_prop carried facing front
layer legs
  front back: pair skin tube 15 M-12 190 L-13 250
  front back: pair skin M-5 250 V261 H-25 Q-27 252 -20 249
  side: skin tube 15 M5 190 L9 249
  side: skin M1 249 V260 H27 Q27 251 16 249
  side: skin tube 15 M-3 190 L-6 250
  side: skin M-14 250 V262 H13 Q13 253 2 250
layer torso
  all: skin box -8 116 16 20
  front back: skin M-8 130 Q-25 131 -25 146 L-21 176 L-22 194 H22 L21 176 L25 146 Q25 131 8 130
  front back: white M-19 133 L-11 131 Q0 144 11 131 L19 133 L25 146 L21 176 L22 212 H3 L0 200 L-3 212 H-22 L-21 176 L-25 146Z
  side: skin M-8 130 Q-17 134 -16 150 L-15 194 H16 Q20 142 8 130
  side: white M-9 131 Q-17 134 -16 150 L-14 212 H15 Q20 146 11 135Z
layer right_arm left_arm
  front back: skin tube 11 M-26 141 Q-37 156 -43 184
  side: skin tube 11 M-3 143 Q-3 170 17 181
layer right_arm left_arm as carrying
  front: skin tube 11 M-26 141 L-39 163 L-17 160
  back: skin tube 11 M-26 141 L-37 163
  side: skin tube 11 M-3 143 L16 160 L42 155
layer right_hand left_hand
  front back: skin oval -44 190 8 8
  side: skin oval 23 184 8 8
layer right_hand left_hand as carrying
  front: skin oval -11 159 8 8
  side: skin oval 48 154 8 8
  back: nothing
layer ears
  front back: pair skin oval -41 95 6 8
  side: skin M-3 89 Q-14 85 -13 96 Q-12 105 -3 104
layer head
  front back: skin oval 0 88 40 37
  side: skin M39 92 Q46 99 37 103 Q29 125 2 125 C-22 125 -38 110 -38 88 C-38 39 42 39 39 92Z
layer face
  front: pair ink tint oval -15 95 4 6
  front: pair white tint oval -16 93 1 2
  front: pair blush tint oval -25 106 6 4
  front: ink line 2 M-5 109 Q0 114 5 109
  side: ink tint oval 25 95 3 6
  side: white tint oval 26 93 1 2
  side: blush tint oval 15 107 6 4
  side: ink line 2 M25 112 Q29 114 32 111
