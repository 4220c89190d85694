item HOOD Hood
slot head
dye moss
hide ears
swap hair back_hair for tucked
layer hat_back
  front: dark oval 0 90 45 43
layer mantle
  front back: dye M-22 122 Q-36 130 -39 146 Q-18 144 0 156 Q18 144 39 146 Q36 130 22 122Z
  front: brass oval 0 141 4 4
  side: dye M-20 120 Q-28 134 -28 150 Q-4 144 22 151 Q22 132 14 122Z
layer hat
  front: dye M0 28 C30 38 54 62 52 96 Q48 128 0 134 Q-48 128 -52 96 C-54 62 -30 38 0 28Z M0 58 Q-38 68 -40 98 Q-36 124 0 128 Q36 124 40 98 Q38 68 0 58Z
  front: light line 3 M-34 60 Q-24 46 -10 40
  back: dye M0 28 C30 38 54 62 52 96 Q48 128 0 134 Q-48 128 -52 96 C-54 62 -30 38 0 28Z
  back: dark line 2 M0 34 V86 M-18 84 Q-8 104 0 118 Q8 104 18 84
  side: dye M46 68 C30 30 -22 30 -42 58 Q-52 74 -68 90 Q-56 98 -46 98 Q-42 134 16 131 Q0 110 10 86 Q20 68 46 68Z
  side: light line 3 M-26 56 Q-10 44 8 47

item WIZD Wizard's hat
slot head
dye indigo
swap hair for flattened
layer hat_back
  front: dark oval 0 68 68 14
layer hat
  all: dye M-68 68 Q-50 52 0 52 Q50 52 68 68 Q40 74 0 72 Q-40 74 -68 68Z
  all: dye M-35 60 Q-22 34 -20 16 Q-30 12 -44 18 Q-30 -8 -4 0 Q16 16 35 60 Q0 68 -35 60Z
  all: brass M-35 60 L-31 51 Q0 58 31 51 L35 60 Q0 68 -35 60Z
  all: white tint M0 22 L3 30 L11 32 L3 35 L0 43 L-3 35 L-11 32 L-3 30Z

item STRW Straw hat
slot head
dye gold
swap hair for flattened
layer hat_back
  front: dark oval 0 72 72 16
layer hat
  all: dye M-72 72 Q-46 52 0 52 Q46 52 72 72 Q40 74 0 71 Q-40 74 -72 72Z
  all: dye M-35 59 C-36 20 36 20 35 59 Q0 66 -35 59Z
  all: wood M-35 59 L-34 50 Q0 57 34 50 L35 59 Q0 66 -35 59Z
  all: pair dark line 1 M-56 68 L-48 63 M-44 69 L-39 64 M-18 46 L-14 38 M-6 47 L-5 37

item HELM Plumed helm
slot head
dye crimson
hide hair back_hair ears
layer hat
  front back: dye M0 48 C-24 28 -10 8 0 4 C10 8 24 28 0 48Z
  side: dye M6 46 C10 0 -52 4 -64 56 Q-48 36 -34 42 Q-18 32 -6 48Z
  front: metal M-30 122 L-44 110 C-58 20 58 20 44 110 L30 122 L29 84 H5 L4 101 L0 105 L-4 101 L-5 84 H-29Z
  front: brass tube 4 M-43 79 Q0 74 43 79
  back: metal M-44 114 C-58 19 58 19 44 114 Q0 132 -44 114Z
  back: brass tube 4 M-43 79 Q0 84 43 79
  side: metal M-46 116 C-54 22 44 24 44 84 L45 100 L39 98 L37 84 H12 L16 122 Q-14 114 -46 116Z
  side: brass tube 4 M-42 79 H42
  all: white line 3 M-27 63 Q-20 53 -9 51

item CRWN Circlet
slot head
dye teal
rule hat under hair facing front
layer hat
  front: brass tube 4 M-39 76 Q0 84 39 76
  front: dye M0 72 L6 81 L0 90 L-6 81Z
  back: brass tube 4 M-42 78 Q0 88 42 78
  side: brass tube 4 M-42 82 Q0 78 40 77
  side: dye M41 70 L45 78 L41 86 L37 78Z

item SPEC Spectacles
slot face
dye charcoal
layer eyewear
  front: pair dye line 3 oval -16 96 12 11
  front: pair dye line 3 M0 94 H-4 M-28 94 L-39 90
  side: dye line 3 oval 31 96 6 11
  side: dye line 3 M25 92 L-4 88

item PTCH Eye patch
slot face
dye charcoal
layer eyewear
  front: ink line 2 M-39 103 L30 66
  front: dye oval -15 95 10 9
  right: ink line 2 M-36 98 L24 94 L37 76
  right: dye oval 26 95 8 9
  left: ink line 2 M-37 86 L32 68

item BERD Long beard
slot face
dye silver
layer beard
  front: dye M-38 100 Q-38 138 -14 152 L0 170 L14 152 Q38 138 38 100 Q28 116 0 108 Q-28 116 -38 100Z
  front: pair light M0 106 Q-14 102 -22 118 Q-8 120 0 112Z
  front: pair dark line 2 M-10 128 L-6 146
  side: dye M0 102 Q0 136 22 150 L36 166 Q48 132 38 106 Q16 120 0 102Z
  side: light M40 104 Q26 104 20 120 Q36 120 42 111Z
