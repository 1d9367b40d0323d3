// The toy maker's drawing of the ladder, edge on, with the audience to the left. It gives the
// trick away, since each block can be seen to turn over and drop just one place.
import ./block { Face }
import ./geometry { Pose, block_depth, block_height, pitch }
import ./show

pub view SideView() {
  <svg
    class="side-view"
    viewBox="-135 -80 270 {F64(show.poses.size) * pitch + 55.0}"
    role="img"
    aria-label="The ladder from the side"
  >
    for at, pose in show.poses key at {
      <Profile at={at} pose={pose}/>
    }
    <circle class="axle" r="7"/>
    for level in geometry.levels(show.poses) {
      <text x="-122" y={level.y.round_to(1)}>
        if level.first == level.last { "{level.first}" } else { "{level.first}–{level.last}" }
      </text>
    }
  </svg>
}

view Profile(at: Int, pose: Pose) {
  <g
    class="profile profile-{at + 1}"
    transform="translate({across(pose)} {down(pose)}) rotate({0.0 - pose.tilt})"
  >
    <rect x={-block_depth / 2.0} y={-block_height / 2.0} width={block_depth} height={block_height}/>
    for face in Face.all {
      <Weave at={at} face={face}/>
    }
    if show.ladder.is_pinched(at) { <path class="pinch" d="M-6 0l-14-9v18zM6 0l14-9v18z"/> }
  </g>
}

view Weave(at: Int, face: Face) {
  out = if face == :first { -7 } else { 7 }

  for ribbon in show.ladder.ribbons_on(at, face) key ribbon.strand {
    if show.ladder.ticket_under(ribbon) is some(ticket) {
      <path class="paper {ticket.name}" d="M{out}-18v36"/>
    }
    <path class="thread {ribbon.strand.name}" d="M0-52Q{out}-52 {out}-44V44Q{out} 52 0 52"/>
  }
}

fn across(pose: Pose) -> F64 { 0.0 - pose.center.z.round_to(1) }

fn down(pose: Pose) -> F64 { pose.center.y.round_to(1) }
