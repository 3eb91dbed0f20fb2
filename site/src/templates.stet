// The wedges laid flat at their real size, to trace onto fabric. Lengths are in millimeters.
import ./gore { Gore }
import ./grid { once_if }
import ./polygon
import ./wedges { Piece, Wedge }

// One drawing, and the indexes of all the wedges that can be traced from it.
pub data Template { wedges: List<Size>, pieces: List<Piece> }

// A symmetric pattern has wedges that are alike, and those share a template, which saves paper.
pub fn templates_for(wedges: [Wedge], gore: Gore) -> List<Template> {
  require every i, wedge in wedges { wedge.index == i }

  // Each wedge is named once, by one template, and nothing else is named.
  claim every index: Size { times_named(result, index) == once_if(index < wedges.size) }

  // Tracing a template gives any of the wedges that it names.
  claim every template in result { stands_for_its_wedges(template, wedges, gore) }

  var templates = List<Template>()
  for done, wedge in wedges {
    invariant every index: Size { times_named(templates, index) == once_if(index < done) }
    invariant every template in templates { stands_for_its_wedges(template, wedges, gore) }

    pieces = gore.lay_flat(wedge)
    match templates.find_where(template => look_alike(template.pieces, pieces)) {
      some(at) => {
        prove can_be_traced(pieces, from: templates[at].pieces)
        templates[at].wedges.push(wedge.index)
        prove stands_for_its_wedges(templates[at], wedges, gore)
      }
      none => {
        prove can_be_traced(pieces, from: pieces)
        templates.push(Template { wedges: [wedge.index], pieces })
        prove stands_for_its_wedges(templates[templates.size - 1], wedges, gore)
      }
    }
  }

  templates
}

spec fn times_named(templates: [Template], index: Int) -> Int {
  templates.sum(template => template.wedges.count(it => it == index))
}

spec fn stands_for_its_wedges(template: Template, wedges: [Wedge], gore: Gore) -> Bool {
  template.wedges.size > 0 and every index in template.wedges {
    index < wedges.size and can_be_traced(gore.lay_flat(wedges[index]), from: template.pieces)
  }
}

// It's the same drawing, or has the same inks in the same places, with none missing or to spare.
spec fn can_be_traced(pieces: [Piece], from: [Piece]) -> Bool {
  opaque

  identical(from, pieces) or has_the_same_inks(from, pieces)
}

spec fn has_the_same_inks(a: [Piece], b: [Piece]) -> Bool {
  opaque

  a.size == b.size
    and (every piece in a { has_a_twin(piece, b) })
    and (every piece in b { has_a_twin(piece, a) })
}

// The limit is written out, so that a looser `tolerance` is refused.
spec fn has_a_twin(piece: Piece, others: [Piece]) -> Bool {
  any other in others {
    other.ink == piece.ink
      and (polygon.middle(other.outline) - polygon.middle(piece.outline)).length() < 0.01
  }
}

// This is far finer than a pencil.
const tolerance = 0.01

fn look_alike(a: [Piece], b: [Piece]) -> Bool {
  claim result == has_the_same_inks(a, b)

  a.size == b.size and are_all_among(a, b) and are_all_among(b, a)
}

fn are_all_among(pieces: [Piece], others: [Piece]) -> Bool {
  claim result == every piece in pieces { has_a_twin(piece, others) }

  middles = others.map(piece => (piece.ink, polygon.middle(piece.outline)))
  pieces.all(piece => {
    middle = polygon.middle(piece.outline)
    middles.any(((ink, other)) => ink == piece.ink and (other - middle).length() < tolerance)
  })
}
