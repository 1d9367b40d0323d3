// The ladder on its trapeze. Each block is a box that CSS turns in three dimensions.
import ./block { Face }
import ./geometry { Pose, block_height }
import ./painting { Painting }
import ./show
import ./trimmings { Peg, PegJaws, Strap }

// `yaw` is how far the whole ladder is turned to one side, in degrees. A reflection is out of
// reach.
pub view Rig(yaw: F64, is_in_reach: Bool) {
  rock = show.rocking.degrees().round_to(3)

  <div class="rig" style.--blocks={show.ladder.blocks.size}>
    <div
      class="chain"
      style.rotate="y {yaw}deg"
      style.transform="rotateX({rock}deg) rotateY({rock * 2.0}deg)"
    >
      <div class="trapeze"></div>
      for at, pose in show.poses key at {
        <Slab at={at} pose={pose} is_in_reach={is_in_reach}/>
      }
    </div>
  </div>
}

view Slab(at: Int, pose: Pose, is_in_reach: Bool) {
  (y, z) = (in_ems(pose.center.y), in_ems(pose.center.z))

  <div
    class="block block-{at + 1}"
    style.transform="translate3d(0, {y}em, {z}em) rotateX({0.0 - pose.tilt}deg)"
  >
    <div class="rim head"></div>
    <div class="rim foot"></div>
    <div class="rim left"></div>
    <div class="rim right"></div>
    if show.ladder.is_pinched(at) { <PegJaws/> }
    for face in Face.all {
      <PaintedFace at={at} face={face} shade={shade(pose, face)} is_in_reach={is_in_reach}/>
    }
  </div>
}

view PaintedFace(at: Int, face: Face, shade: F64, is_in_reach: Bool) {
  live ribbons = show.ladder.ribbons_on(at, face)
  live is_pinched = show.ladder.is_pinched(at)

  <div class="face {face.name}">
    <Painting outfit={show.paintwork.outfit(face)} face={face} at={at}/>
    for ribbon in @ribbons key ribbon.strand {
      <Strap ribbon={ribbon} is_in_reach={is_in_reach}/>
    }
    <div class="shade" style.opacity={shade}></div>
    if @is_pinched { <Peg/> }
  </div>
}

// In rig.css, a block is 1em high.
fn in_ems(length: F64) -> F64 { (length / block_height).round_to(4) }

// The light is in front and a little above, so a face darkens as it turns toward the floor.
fn shade(pose: Pose, face: Face) -> F64 {
  downward = pose.tilt.to_radians().sin() * (if face == :first { 1.0 } else { -1.0 })
  (if downward > 0.0 { 0.65 * downward } else { -0.15 * downward }).round_to(2)
}
