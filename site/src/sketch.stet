// A flat drawing of a garment in its color, for a sample that has no photo.
import ../../share/garment { Color, Kind }

pub view Sketch(kind: Kind, color: Color) {
  <svg class="sketch" viewBox="0 0 200 240" aria-hidden="true">
    <path class="cloth" d={outline(kind)} fill={dye(color)}/>
    <path class="seams" class.light-thread={is_dark(color)} d={seams(kind)}/>
  </svg>
}

table dye(color: Color) -> Literal {
  :black     => "#2b2a2e"
  :ivory     => "#fbf6e9"
  :gray      => "#a3a5a8"
  :camel     => "#c89f6c"
  :brown     => "#6f4a32"
  :red       => "#c63a32"
  :burgundy  => "#742234"
  :pink      => "#eab3bb"
  :orange    => "#dd7d3f"
  :yellow    => "#e8c253"
  :olive     => "#74773f"
  :green     => "#27694f"
  :sky       => "#a5c6e2"
  :navy      => "#24365c"
  :lilac     => "#bba8d6"
  :patterned => "#d9c3b0"
}

fn is_dark(color: Color) -> Bool {
  color is :black | :brown | :red | :burgundy | :olive | :green | :navy
}

table outline(kind: Kind) -> Literal {
  :dress    => "M80 20 68 24Q74 48 68 60L78 100Q56 150 44 212Q100 230 156 212Q144 150 122 100L132 60Q126 48 132 24L120 20 100 52Z"
  :blouse   => "M86 44 58 56Q44 70 26 150L28 168 44 171 48 155 64 96Q68 130 60 186Q100 204 140 186Q132 130 136 96L152 155 156 171 172 168 174 150Q156 70 142 56L114 44Q100 40 86 44Z"
  :tee      => "M80 52 52 62 24 100 48 118 60 102 58 190Q100 196 142 190L140 102 152 118 176 100 148 62 120 52Q100 66 80 52Z"
  :knit     => "M84 38V52L52 64Q34 84 22 166L24 182 42 184 46 169 60 106 60 176 63 192H137L140 176 140 106 154 169 158 184 176 182 178 166Q166 84 148 64L116 52V38Q100 42 84 38Z"
  :jacket   => "M85 40 52 54Q38 90 28 182L47 185 62 100 66 134 58 194Q84 202 100 186Q116 202 142 194L134 134 138 100 153 185 172 182Q162 90 148 54L115 40Z"
  :coat     => "M86 16 58 30Q44 60 32 150L50 153 66 76 70 106 54 220Q100 228 146 220L130 106 134 76 150 153 168 150Q156 60 142 30L114 16Z"
  :trousers => "M70 22H130L131 33Q140 60 148 220H108L100 90 92 220H52Q60 60 69 33Z"
  :skirt    => "M72 46H128V58Q146 110 160 190Q100 208 40 190Q54 110 72 58Z"
  :other    => "M100 40 128 72V190Q128 196 122 196H78Q72 196 72 190V72Z"
}

table seams(kind: Kind) -> Literal {
  :dress    => "M78 100Q100 104 122 100M76 92Q100 96 124 92M100 52 84 93M88 102Q76 160 72 218M100 102V221M112 102Q124 160 128 218"
  :blouse   => "M86 44 100 62 114 44M86 44 80 64 92 72 100 62 108 72 120 64 114 44M100 62V195M58 56Q66 74 64 96M142 56Q134 74 136 96M26 150 48 155M174 150 152 155M105 88h1M105 112h1M105 136h1M105 160h1"
  :tee      => "M75 54Q100 76 125 54M52 62Q62 80 60 102M148 62Q138 80 140 102M28 95 52 113M172 95 148 113M58 183Q100 189 142 183M112 94h16v18h-16z"
  :knit     => "M84 52Q100 60 116 52M52 64Q62 84 60 106M148 64Q138 84 140 106M60 176H140M22 166 46 169M178 166 154 169M72 176v16M81 176v16M90 176v16M100 176v16M110 176v16M119 176v16M128 176v16M100 66l8 13-16 26 16 26-16 26 8 13 8-13-16-26 16-26-16-26zM80 64V170M120 64V170"
  :jacket   => "M85 40 100 126 115 40M85 40 74 62 82 68 74 74 100 126 126 74 118 68 126 62 115 40M87 50H113M100 126V186M52 54Q62 76 62 100M148 54Q138 76 138 100M68 156h20v7H68zM112 156h20v7h-20zM105 138h1M105 154h1"
  :coat     => "M86 16 106 76M114 16 100 58M86 16 74 36 82 42 74 48 106 92M114 16 126 36 118 42 126 48 106 76V224M70 102H130M69 111H131M94 100h12v13H94zM58 30Q68 52 66 76M142 30Q132 52 134 76M76 130 72 156M124 130 128 156M34 140 52 143M166 140 148 143"
  :trousers => "M69 33H131M100 33V90M107 33V62Q107 70 100 72M78 33Q76 52 65 58M122 33Q124 52 135 58M85 33 72 220M115 33 128 220M80 22v11M120 22v11M100 27h1"
  :skirt    => "M72 58H128M79 58 56 194M86 58 71 197M93 58 86 199M100 58V199M107 58 114 199M114 58 129 197M121 58 144 194"
  :other    => "M100 62a5 5 0 1 0 .1 0M100 62Q84 30 104 18M84 120H116M84 134H116M84 148H104"
}
