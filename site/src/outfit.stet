// What can be painted on the blocks. The paintings themselves are in site/public/art.
import ./block { Face }

// `ground` is the background of the outfit's painting, which carries on behind the props.
pub table Outfit | title: Str   | ground: Literal {
  ringmaster     | "Ringmaster" | "#f8dd9a"
  sorceress      | "Sorceress"  | "#22306e"
  harlequin      | "Harlequin"  | "#f6aeb0"
  mermaid        | "Mermaid"    | "#12708a"
}

// The outfit that comes after this one in the wardrobe, and so in the costume parade.
pub fn Outfit.following(self) -> Outfit {
  claim result == match self {
    :ringmaster => Outfit.sorceress
    :sorceress => Outfit.harlequin
    :harlequin => Outfit.mermaid
    :mermaid => Outfit.ringmaster
  }

  Outfit.all[(Int(self) + 1) % Outfit.all.size]
}

// The two faces always have different outfits.
pub type Paintwork { first: Outfit, second: Outfit }
  claim @first != @second

pub fn Paintwork.new() -> Paintwork { Paintwork { first: :ringmaster, second: :sorceress } }

pub fn Paintwork.outfit(self, face: Face) -> Outfit {
  if face == :first { @first } else { @second }
}

// Does nothing if the other face has that outfit already.
pub fn Paintwork.repaint(edit self, face: Face, outfit: Outfit) {
  claim @outfit(face.other()) == (old self).outfit(face.other())
  claim (@outfit(face) == outfit) == (@outfit(face.other()) != outfit)

  if @outfit(face.other()) == outfit { return }
  if face == :first { @first = outfit } else { @second = outfit }
}
