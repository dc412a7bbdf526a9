// The stretches of each member that are already taken. A long member may have thousands.
import ./pane { Member, Span }

// The spans of one member all have to be measured in the same direction.
pub type Occupancy { taken: Map<Member, List<Span>> }

pub fn Occupancy.new() -> Occupancy { Occupancy { taken: Map() } }

pub spec fn Occupancy.has(self, member: Member, span: Span) -> Bool {
  @taken.get(member) is some(spans) and any other in spans { identical(other, span) }
}

pub fn Occupancy.add(edit self, member: Member, span: Span) {
  claim @has(member, span)
  claim every piece: Member {
    every stretch: Span {
      @has(piece, stretch)
        == ((old self).has(piece, stretch) or (piece == member and identical(stretch, span)))
    }
  }

  @taken.get_or_insert(member, []).push(span)
}

pub fn Occupancy.has_room(self, member: Member, span: Span, clearance: F64) -> Bool {
  neighbors = @taken.get(member) else return true
  neighbors.all(other => span.is_clear_of(other, clearance))
}
