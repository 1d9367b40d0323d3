// Each block has one slice of a tall painting: the performer first, and then the props.
import ./block { Face }
import ./outfit { Outfit }

const performer_blocks = 5

pub view Painting(outfit: Outfit, face: Face, at: Int) {
  <svg class="painting" viewBox="0 {at * 100} 160 100" aria-hidden="true">
    <rect y={at * 100} width="160" height="100" fill={outfit.ground}/>
    if at < performer_blocks {
      <image href="/art/{outfit.name}.svg" width="160" height="500"/>
    } else {
      <image href="/art/props-{face.name}.svg" y="500" width="160" height="700"/>
    }
    <g transform="translate(13 {at * 100 + 88})">
      <circle r="7.5" fill="#fbf1dc"/>
      <text y="3.6" font-size="10" font-weight="700" text-anchor="middle">{at + 1}</text>
    </g>
  </svg>
}
