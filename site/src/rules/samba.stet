// What the drums play. The pattern lasts four beats, and has a character for each quarter of one.

// A drum's note starts at `pitch`, in hertz, and slides by the factor `bend` as it dies away.
pub table Drum | pattern: Str       | pitch: F64 | bend: F64 | seconds: F64 | loudness: F64 {
  high_surdo   | "x.......x......." | 135.0      | 0.6       | 0.25         | 0.5
  low_surdo    | "....x.......x.x." | 100.0      | 0.55      | 0.45         | 0.7
  tamborim     | "x.x..x.x.x.xx.x." | 950.0      | 0.45      | 0.04         | 0.16
  high_bell    | "x.x......x.x...." | 990.0      | 1.0       | 0.16         | 0.07
  low_bell     | "....x..x....x.x." | 740.0      | 1.0       | 0.16         | 0.07
  shaker       | "xxxxxxxxxxxxxxxx" | 7000.0     | 0.3       | 0.02         | 0.025
}

pub data Hit { drum: Drum, time: F64 }

// Times are in beats. A hit at `from` is included and one at `to` isn't, so none is played twice.
pub fn hits_between(from: F64, to: F64) -> List<Hit> {
  var hits = List<Hit>()
  for quarter in next_quarter(from)..next_quarter(to) {
    for drum in Drum.all {
      if drum.pattern[quarter % 16] == 'x' { hits.push(Hit { drum, time: F64(quarter) / 4.0 }) }
    }
  }

  hits
}

fn next_quarter(time: F64) -> Int { (time * 4.0).ceil().to_int_clamped(0, 1_000_000) }

expect Drum.all.all(drum => drum.pattern.size == 16)

expect hits_between(0.0, 1.0) + hits_between(1.0, 1.1) + hits_between(1.1, 5.0)
  == hits_between(0.0, 5.0)

expect hits_between(4.0, 8.0).filter(hit => hit.drum == :high_surdo).map(hit => hit.time)
  == [4.0, 6.0]
