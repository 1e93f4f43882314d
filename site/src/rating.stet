// What a score is worth. A search of the possible manners set these marks, and the third in each
// storm is just under the best that it found.
import ./storms { Storm }

pub table marks(storm: Storm) -> [Int; 3] {
  :first_snow => [40, 65, 78]
  :turncoat   => [35, 55, 70]
  :carousel   => [30, 45, 60]
  :white_howl => [25, 38, 50]
}

pub fn stars(storm: Storm, score: Int) -> Int { marks(storm).count(mark => score >= mark) }

pub fn next_mark(storm: Storm, score: Int) -> Int? {
  marks(storm).first_where(mark => score < mark)
}

pub table headline(star_count: Int) -> Str {
  0    => "Left out in the cold"
  1    => "The colony scrapes through"
  2    => "The warmth gets shared"
  else => "Impeccable manners"
}
