// The applause for a puzzle that the visitor has solved.
import ./attempt { Score }

const confetti_count = 48

// It plays once and fades, and never takes a press.
pub view Ovation(score: Score) {
  <div class="ovation" aria-hidden="true">
    for scrap in 0..confetti_count {
      // The multipliers only scatter the scraps.
      <i style.left="{scrap * 37 % 100}%" style.--scrap={scrap} style.--lag={scrap * 7 % 13}></i>
    }
    <p class="bravo">"Bravo!" <Stars count={score.puzzle.stars(score.moves)}/></p>
  </div>
}

pub view Stars(count: Int) {
  <span class="stars" role="img" aria-label={count.with_noun("star", "stars")}>
    for place in 0..3 {
      <svg viewBox="-7 -7 14 13" class.won={place < count}>
        <path d="M0-6l1.7 3.8 4 .4-3 2.8.9 4L0 2.9-3.6 5l.9-4-3-2.8 4-.4z"/>
      </svg>
    }
  </span>
}
