// The parade that a first visit opens with.
import ./parade { Formation, Parade }
import ./picture { Picture }
import ./shapes

const butterfly: List<Text> = [
  ".....................",
  "...PPP..G...G..PPP...",
  "..P...P..G.G..P...P..",
  "..P.YY.P..G..P.YY.P..",
  "..P.YYY.P.G.P.YYY.P..",
  "...P.....PGP.....P...",
  "....PPPPP.G.PPPPP....",
  ".....B...BGB...B.....",
  "....B.YY.BGB.YY.B....",
  "....B.Y.B.G.B.Y.B....",
  ".....BBB.....BBB.....",
]

pub fn parade() -> Parade {
  opening = Picture.from_lines(butterfly) else panic("the butterfly isn't a picture")
  Parade {
    title: "Ala das Borboletas",
    formations: [
      Formation { id: 1, name: "Butterfly", picture: opening },
      Formation { id: 2, name: "Jewel", picture: shapes.arrange(opening, :diamond), beats: 12 },
      Formation { id: 3, name: "Wave", picture: shapes.arrange(opening, :wave) },
      Formation { id: 4, name: "Heart", picture: shapes.arrange(opening, :heart) },
      Formation { id: 5, name: "Garland", picture: shapes.arrange(opening, :ring), beats: 12 },
    ],
  }
}
